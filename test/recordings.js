// Watches the page make a video or a WAV file, and catches the file for a script to listen to.

// Each of these times is on the audio's clock.
let context;
let filmStart;
let filmStop;
const noteStarts = [];

watch(AudioNode.prototype, "connect", (node) => (context = node.context));
watch(AudioBufferSourceNode.prototype, "start", (_, when) => noteStarts.push(when));
watch(MediaRecorder.prototype, "start", () => (filmStart = context.currentTime));
watch(MediaRecorder.prototype, "stop", () => (filmStop = context.currentTime));

// The file is caught on its way out, and isn't really downloaded.
let download;
watch(URL, "createObjectURL", (_, file) => (download = file));
HTMLAnchorElement.prototype.click = () => {};

async function decodeSound(file) {
  return new OfflineAudioContext(1, 1, 44100).decodeAudioData(await file.arrayBuffer());
}

// The seconds at which the sound suddenly gets louder.
function onsetsIn(sound) {
  const [samples, size] = [sound.getChannelData(0), sound.sampleRate / 100];
  const peaks = Array.from({ length: samples.length / size }, (_, at) =>
    Math.max(...samples.subarray(at * size, (at + 1) * size)),
  );
  const isRising = (at) => peaks[at] > 0.03 && peaks[at] > 1.5 * (peaks[at - 3] ?? 0);
  return [...peaks.keys()].filter((at) => isRising(at) && !isRising(at - 1)).map((at) => at / 100);
}
