// Runs in the page before its own code, for longest.py. It downloads the sound, and listens to it.

async function listen() {
  await click("Pause");
  await click("Sound");
  const file = await until(() => film);
  const sound = await new OfflineAudioContext(1, 1, 44100).decodeAudioData(await file.arrayBuffer());
  return { bytes: file.size, seconds: sound.duration, heard: onsetsIn(sound) };
}
