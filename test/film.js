// Watches the page make a video, and catches the file. It runs ahead of a listener that needs one.

// Each of these times is on the audio's clock.
let context;
let filmStart;
let filmStop;
const noteStarts = [];

function watch(type, method, notice) {
  const original = type.prototype[method];
  type.prototype[method] = function (...args) {
    notice(this, ...args);
    return original.apply(this, args);
  };
}

watch(AudioNode, "connect", (node) => (context = node.context));
watch(AudioBufferSourceNode, "start", (_, when) => noteStarts.push(when));
watch(MediaRecorder, "start", () => (filmStart = context.currentTime));
watch(MediaRecorder, "stop", () => (filmStop = context.currentTime));

// The file is caught on its way out, and isn't really downloaded.
let film;
watch({ prototype: URL }, "createObjectURL", (_, file) => (film = file));
HTMLAnchorElement.prototype.click = () => {};

// The seconds at which the sound suddenly gets louder.
function onsetsIn(sound) {
  const [samples, size] = [sound.getChannelData(0), sound.sampleRate / 100];
  const peaks = Array.from({ length: samples.length / size }, (_, at) =>
    Math.max(...samples.subarray(at * size, (at + 1) * size)),
  );
  const isRising = (at) => peaks[at] > 0.03 && peaks[at] > 1.5 * (peaks[at - 3] ?? 0);
  return [...peaks.keys()].filter((at) => isRising(at) && !isRising(at - 1)).map((at) => at / 100);
}
