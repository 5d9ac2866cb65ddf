// Runs in the page before its own code, for speaker.py, which gives it `moods`.

// The frames and the audio's clock move only when this script says, so a slow machine hears the
// same. A tick isn't a whole number of these frames.
const frameMs = 35;
let nowMs = 1000;
const giveFrame = takeOverFrames();
Object.defineProperty(BaseAudioContext.prototype, "currentTime", { get: () => 5 + nowMs / 1000 });

let context;
const outputs = new Map();
watch(AudioNode.prototype, "connect", (node, next) => {
  context = node.context;
  outputs.set(node, [...(outputs.get(node) ?? []), next]);
});

const downstream = (node) => (outputs.get(node) ?? []).flatMap((to) => [to, ...downstream(to)]);

// How strongly a frequency is present in the first tenth of a second.
function strength(buffer, hertz) {
  let [sine, cosine] = [0, 0];
  buffer.getChannelData(0).subarray(0, buffer.sampleRate / 10).forEach((sample, at) => {
    const angle = (2 * Math.PI * hertz * at) / buffer.sampleRate;
    sine += sample * Math.sin(angle);
    cosine += sample * Math.cos(angle);
  });
  return Math.hypot(sine, cosine);
}

// Only the piano has a third harmonic, and the marimba has no second.
function recognize(buffer) {
  const hertzOf = (pitch) => 440 * 2 ** ((pitch - 9) / 12);
  const strengths = Array.from({ length: 25 }, (_, pitch) => strength(buffer, hertzOf(pitch)));
  const pitch = strengths.indexOf(Math.max(...strengths));
  const has = (harmonic) => strength(buffer, harmonic * hertzOf(pitch)) > strengths[pitch] / 20;
  return {
    note: "C Db D Eb E F F# G Ab A Bb B".split(" ")[pitch % 12] + (4 + Math.floor(pitch / 12)),
    voice: has(3) ? "piano" : has(2) ? "celesta" : "marimba",
  };
}

const sounds = [];
watch(AudioBufferSourceNode.prototype, "start", (source, when) => {
  const path = downstream(source);
  sounds.push({
    ...recognize(source.buffer),
    gain: path.reduce((gain, node) => gain * (node.gain?.value ?? 1), 1),
    pan: path.reduce((pan, node) => pan + (node.pan?.value ?? 0), 0),
    isHeard: path.includes(source.context.destination),
    isRecorded: path.some((node) => node instanceof MediaStreamAudioDestinationNode),
    start: when,
    delay: when - source.context.currentTime,
  });
});

// Gives the sounds that are started in that time.
let playedToMs = nowMs;
async function play(ms) {
  for (playedToMs += ms; nowMs < playedToMs; nowMs += frameMs) {
    giveFrame(nowMs);
    await settle();
  }
  return sounds.splice(0);
}

async function main() {
  const loopMs = 3600;
  await click("Hear the tune");
  await until(() => context?.state === "running");

  // This is so that no note falls where one loop's listening ends.
  await play(100);
  const loops = [];
  for (const mood of moods) {
    await click(mood);
    loops.push(await play(loopMs));
  }

  await context.suspend();
  const suspended = await play(1000);
  await context.resume();
  await click("Mute");
  return { loops, suspended, muted: await play(1000) };
}
