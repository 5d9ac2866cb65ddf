// Runs in the page before its own code, for leftovers.py, which gives it `rounds` and `isWhole`. It
// takes each round's steps, presses Video, and listens to the whole file or to its opening.

let recorder;
watch(MediaRecorder.prototype, "start", (started) => (recorder = started));

async function take(step) {
  const [notes, from] = [noteStarts.length, context?.currentTime];
  if (step === "a note") await until(() => noteStarts.length > notes);
  else if (typeof step === "number") await until(() => context.currentTime > from + step);
  else await click(step);
}

// The recorder hands over nothing that can be played until its picture has got going too.
async function filmOpening() {
  const parts = [];
  (await until(() => recorder)).addEventListener("dataavailable", ({ data }) => parts.push(data));
  let sound;
  while (!(sound?.duration > 0.5)) {
    await take(0.2);
    if (recorder.state === "recording") recorder.requestData();
    sound = await decodeSound(new Blob(parts)).catch(() => null);
  }
  document.querySelector(".filming button")?.click();
  return sound;
}

async function main() {
  await shrinkCanvas();
  const videos = [];
  for (const steps of rounds) {
    for (const step of steps) await take(step);
    recorder = null;
    await click("Video");
    const sound = await (isWhole ? decodeSound(await until(() => download)) : filmOpening());
    const first = sound.getChannelData(0).findIndex((sample) => Math.abs(sample) > 0.001);
    videos.push({ soundFrom: first < 0 ? null : first / sound.sampleRate, heard: onsetsIn(sound) });
  }
  return { videos };
}
