// Runs in the page before its own code, for video.py, which gives it `isAfterPause`. It records a
// video in real time, and listens to the file that the page hands over.

// Each of these times is on the audio's clock.
let context;
let filmStart;
let filmStop;
const noteStarts = [];

function watch(type, method, notice) {
  const original = type.prototype[method];
  type.prototype[method] = function (...args) {
    notice(this, ...args);
    return original.apply(this, args);
  };
}

watch(AudioNode, "connect", (node) => (context = node.context));
watch(AudioBufferSourceNode, "start", (_, when) => noteStarts.push(when));
watch(MediaRecorder, "start", () => (filmStart = context.currentTime));
watch(MediaRecorder, "stop", () => (filmStop = context.currentTime));

// The file is caught on its way out, and isn't really downloaded.
let film;
watch({ prototype: URL }, "createObjectURL", (_, file) => (film = file));
HTMLAnchorElement.prototype.click = () => {};

// The seconds at which the sound suddenly gets louder.
function onsetsIn(sound) {
  const [samples, size] = [sound.getChannelData(0), sound.sampleRate / 100];
  const peaks = Array.from({ length: samples.length / size }, (_, at) =>
    Math.max(...samples.subarray(at * size, (at + 1) * size)),
  );
  const isRising = (at) => peaks[at] > 0.03 && peaks[at] > 1.5 * (peaks[at - 3] ?? 0);
  return [...peaks.keys()].filter((at) => isRising(at) && !isRising(at - 1)).map((at) => at / 100);
}

// Plays a note, and waits for it to die away.
async function playAndPause() {
  await click("Hear the tune");
  await until(() => noteStarts.length > 0);
  await click("Pause");
  await until(() => context.currentTime > noteStarts.at(-1) + 2.5);
}

async function listen() {
  if (isAfterPause) await playAndPause();
  await click("Video");
  const bytes = await (await until(() => film)).arrayBuffer();
  const sound = await new OfflineAudioContext(1, 1, 44100).decodeAudioData(bytes);
  return {
    played: noteStarts.filter((at) => filmStart <= at && at < filmStop).map((at) => at - filmStart),
    heard: onsetsIn(sound),
    filmedSeconds: filmStop - filmStart,
    soundSeconds: sound.duration,
  };
}
