// Runs in the page before its own code, for picture.py. It films the piece in slow motion, and
// looks at each frame of the file that the page hands over.

// A busy machine drops frames from a video that's made at full speed. So the page gets a frame only
// when this script says, and each stays on the stage until the recorder has had ample time for it.
// No tick falls exactly on one of these frames.
const frameMs = 97;
const holdSeconds = 0.2;

// From 640 across, Chromium encodes on several threads, which all but stop on a busy machine.
const [width, height] = [576, 324];
const scale = width / 960;

const requestRealFrame = window.requestAnimationFrame.bind(window);
const giveFrame = takeOverFrames();
MediaRecorder.isTypeSupported = (format) => format === "video/webm";

let frameRate;
watch(MediaRecorder.prototype, "start", ({ stream }) => {
  frameRate = stream.getVideoTracks()[0].getSettings().frameRate;
});

// Gives how many seconds the frame really lasted.
let nowMs = 1000;
async function showFrame() {
  const startMs = performance.now();
  nowMs += frameMs;
  giveFrame(nowMs);
  for (let waited = 0; waited < 3; waited++) await new Promise(requestRealFrame);
  const drawnAt = context.currentTime;
  await until(() => context.currentTime > drawnAt + holdSeconds);
  return (performance.now() - startMs) / 1000;
}

// Places are given in the stage's own units.
function isLit(pixels, key) {
  const at = 4 * (Math.round(514 * scale) * width + Math.round((480 + (key - 7) * 60.5) * scale));
  const color = pixels.subarray(at, at + 3);
  return Math.max(...color) - Math.min(...color) > 70;
}

// The flags and the keys light up in the balls' colors, so this looks only between them.
function findBall(pixels, [red, green, blue]) {
  const isNear = (at, part) => Math.abs(pixels[at] - part) <= 25;
  let [count, across, down] = [0, 0, 0];
  for (let y = Math.round(80 * scale); y < 436 * scale; y++) {
    for (let x = 0, at = 4 * y * width; x < width; x++, at += 4) {
      if (!(isNear(at, red) && isNear(at + 1, green) && isNear(at + 2, blue))) continue;
      [count, across, down] = [count + 1, across + x, down + y];
    }
  }
  return count < 40 ? null : [across, down].map((sum) => Math.round(sum / count / scale));
}

const ballColors = [[250, 91, 66], [250, 207, 66], [66, 250, 226], [250, 66, 183]];
const pen = new OffscreenCanvas(width, height).getContext("2d", { willReadFrequently: true });

function look(frame) {
  pen.drawImage(frame, 0, 0, width, height);
  const pixels = pen.getImageData(0, 0, width, height).data;
  return {
    seconds: frame.timestamp / 1e6,
    lit: [...Array(15).keys()].filter((key) => isLit(pixels, key)),
    balls: ballColors.map((color) => findBall(pixels, color)),
  };
}

async function main() {
  await click("Hear the tune");
  await until(() => context?.state === "running");
  await shrinkCanvas(width, height);
  await showFrame();
  await click("Video");
  const staged = [];
  while (filmStop === undefined) staged.push(await showFrame());

  const file = await until(() => download);
  const { picture, sound } = readWebm(new Uint8Array(await file.arrayBuffer()));
  const frames = await mapFrames(picture, look);
  const soundStart = sound.blocks[0].seconds;
  const samples = await decodeSound(file);
  return {
    frameRate,
    stagedFrames: staged.length,
    longestFrameSeconds: Math.max(...staged),
    frames,
    heard: onsetsIn(samples).map((seconds) => soundStart + seconds),
    seconds: soundStart + samples.duration,
  };
}
