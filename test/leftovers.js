// Runs in the page before its own code, for leftovers.py, which gives it `steps`. It takes them,
// presses Video, and listens to the file.

async function take(step) {
  const [notes, from] = [noteStarts.length, context?.currentTime];
  if (step === "a note") await until(() => noteStarts.length > notes);
  else if (typeof step === "number") await until(() => context.currentTime > from + step);
  else await click(step);
}

async function listen() {
  for (const step of steps) await take(step);
  await click("Video");
  const bytes = await (await until(() => film)).arrayBuffer();
  const sound = await new OfflineAudioContext(1, 1, 44100).decodeAudioData(bytes);
  const firstSound = sound.getChannelData(0).findIndex((sample) => Math.abs(sample) > 0.001);
  return { silentSeconds: firstSound / sound.sampleRate, heard: onsetsIn(sound) };
}
