// Runs in the page before its own code, for stumble.py, which gives it `startMs` and `lostMs`.

function stall(ms) {
  for (const end = performance.now() + ms; performance.now() < end; );
}

watch(MediaRecorder.prototype, "start", () => stall(startMs));

// The show makes up a tenth of a second at each frame, and a stall may be spread over two.
async function holdUpShow() {
  let last = await new Promise(requestAnimationFrame);
  for (let lost = 0; lost < lostMs; ) {
    stall(100 + lostMs - lost);
    for (let frames = 0; frames < 3; frames++) {
      const now = await new Promise(requestAnimationFrame);
      [lost, last] = [lost + Math.max(0, now - last - 100), now];
    }
  }
}

async function main() {
  await shrinkCanvas();
  await click("Video");
  await until(() => noteStarts.length > 10);
  await holdUpShow();
  const { size } = await until(() => download);
  await click("Pause");
  const warnings = all("[data-kind=warning]");
  return { isSaved: size > 0, warnings: warnings.map((toast) => toast.textContent) };
}
