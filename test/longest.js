// Runs in the page before its own code, for longest.py. It downloads the sound, and listens to it.

async function main() {
  await click("Pause");
  await click("Sound");
  const file = await until(() => download);
  const sound = await decodeSound(file);
  return { bytes: file.size, seconds: sound.duration, heard: onsetsIn(sound) };
}
