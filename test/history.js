// Runs in each page before its own code, for history.py, which gives it `steps`. They go from page
// to page in one tab, so what has been seen so far is kept in the tab's storage.

let copied;
navigator.clipboard.writeText = async (text) => (copied = text);

const nextShowing = () =>
  new Promise((resolve) => addEventListener("pageshow", resolve, { once: true }));

// The browser's own buttons, each of which gives false if it's dimmed.
const moves = {
  back: () => navigation.canGoBack && history.back(),
  forward: () => navigation.canGoForward && history.forward(),
  reload: () => location.reload(),
};

function fillStorage() {
  for (let size = 1 << 23; size > 0; size >>= 1) {
    try {
      localStorage.filler = (localStorage.filler ?? "") + "x".repeat(size);
    } catch {}
  }
}

// Gives true if the tab left this page, and the browser has now brought it back from its cache.
async function take(step) {
  if (step in moves || step.startsWith("/")) {
    const move = moves[step] ?? (() => location.assign(step));
    return move() !== false && (await nextShowing()).persisted;
  }

  if (step === "fill the storage") fillStorage();
  else await click(step);
  return false;
}

async function look() {
  await settle();
  const notices = all(".toast").map((toast) => toast.textContent);
  copied = null;
  await click("Link");
  const link = await until(() => copied);
  return {
    address: location.pathname + location.search,
    piece: link.split("=")[1],
    canUndo: !document.querySelector("[aria-label=Undo]").disabled,
    shelf: JSON.parse(localStorage.shelf ?? '{"pieces":[]}').pieces,
    cards: all(".shelf input").map((field) => field.value),
    notices,
  };
}

// `leftWith` is the piece that a page from the cache had as the tab left it.
async function main() {
  await nextShowing();
  for (let leftWith = null; ; ) {
    const seen = [...JSON.parse(sessionStorage.seen ?? "[]"), { leftWith, ...(await look()) }];
    if (seen.length > steps.length) return { seen };
    sessionStorage.seen = JSON.stringify(seen);
    leftWith = (await take(steps[seen.length - 1])) ? seen.at(-1).piece : null;
  }
}
