// Runs in the page before its own code, for video.py, which gives it `isAfterPause`. It records a
// video in real time, and listens to the file that the page hands over.

// Plays a note, and waits for it to die away.
async function playAndPause() {
  await click("Hear the tune");
  await until(() => noteStarts.length > 0);
  await click("Pause");
  await until(() => context.currentTime > noteStarts.at(-1) + 2.5);
}

async function main() {
  if (isAfterPause) await playAndPause();
  await click("Video");
  const sound = await decodeSound(await until(() => download));
  return {
    played: noteStarts.filter((at) => filmStart <= at && at < filmStop).map((at) => at - filmStart),
    heard: onsetsIn(sound),
    filmedSeconds: filmStop - filmStart,
    soundSeconds: sound.duration,
  };
}
