// What every script shares. built_page.py puts this first, and the script's own files after it. One
// of those defines `main`, whose answer is sent back.

const settle = () => new Promise((resolve) => setTimeout(resolve));
const all = (selector) => [...document.querySelectorAll(selector)];

async function until(find) {
  while (!find()) await settle();
  return find();
}

async function click(label) {
  const isNamed = (button) => [button.textContent, button.ariaLabel].includes(label);
  (await until(() => all("button").find(isNamed))).click();
  await settle();
}

// Calls `notice` ahead of each call of the method, with its object and its arguments.
function watch(owner, method, notice) {
  const original = owner[method];
  owner[method] = function (...args) {
    notice(this, ...args);
    return original.apply(this, args);
  };
}

// A small picture is much quicker to encode. The page paints its stage to fit the canvas.
async function shrinkCanvas(width = 320, height = 180) {
  Object.assign(await until(() => document.querySelector("canvas")), { width, height });
}

// From now on the page gets a frame only from the function that this gives, which takes its time.
function takeOverFrames() {
  const waiters = [];
  window.requestAnimationFrame = (callback) => waiters.push(callback);
  return (ms) => waiters.splice(0).forEach((callback) => callback(ms));
}

// The page's content policy forbids a fetch, but lets it ask for a picture.
async function sendBack(answer) {
  const report = await answer.catch((error) => ({ error: String(error) }));
  new Image().src = `/report?${encodeURIComponent(JSON.stringify(report))}`;
}
