// What the listeners share. built_page.py runs it after one of them, which defines `listen`.

const settle = () => new Promise((resolve) => setTimeout(resolve));

async function until(find) {
  while (!find()) await settle();
  return find();
}

async function click(label) {
  const buttons = () => [...document.querySelectorAll("button")];
  const isNamed = (button) => [button.textContent, button.ariaLabel].includes(label);
  (await until(() => buttons().find(isNamed))).click();
  await settle();
}

// The page's content policy forbids a fetch, but lets it ask for a picture.
listen()
  .catch((error) => ({ error: String(error) }))
  .then((report) => (new Image().src = `/report?${encodeURIComponent(JSON.stringify(report))}`));
