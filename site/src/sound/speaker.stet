// Plays notes through the browser.
import browser
import ../rules/keyboard { Beats, Key }
import ../rules/mood { Mood }
import ./synth { loudness, pan, ring, sample_rate }

pub port Speaker {
  // A browser allows sound only after a click or a key press, so call this from one. It returns
  // false if the browser has no sound.
  wake() -> Bool

  // `struck_at` is the moment at which the ball hit its key, in seconds on the clock of the frames.
  play(mood: Mood, key: Key, beats: Beats, struck_at: F64)
}

data Output {
  context: AudioContext,
  mixer: GainNode,
  tap: MediaStreamAudioDestinationNode,
  silence: ConstantSourceNode,
}

var output: Output? = none
var notes = Map<(Mood, Key), AudioBuffer>()

// The audio's clock, less that of the frames.
var clock_gap = 0.0

fn open_output(context: AudioContext) {
  mixer = GainNode(context)
  tap = context.create_media_stream_destination()
  mixer.connect(context.destination)
  mixer.connect(tap)

  // Chromium stops feeding the tap when its last source ends, which would cut the rests out of a
  // video's sound. This source is silent, and lasts as long as the tap.
  silence = ConstantSourceNode(context, offset: 0)
  silence.connect(tap)
  silence.start()
  @output = Output { context, mixer, tap, silence }
}

// The notes that are struck from now on, for a recorder to listen to. Earlier ones ring out through
// the old mixer, which the new tap never hears.
pub fn new_tracks() -> List<MediaStreamTrack> {
  Output { context, mixer, tap, silence } = @output else return []
  mixer.disconnect(tap)
  silence.stop()
  open_output(context)
  @output?.tap.stream.get_audio_tracks() else []
}

// A phone suspends a page's sound for a call, and doesn't always give it back.
action resume() {
  overlap if running

  context = @output?.context else return
  await context.resume() catch _ {}
}

pub data WebSpeaker {}

pub WebSpeaker is Speaker {
  fn wake(self) -> Bool {
    if not window.supports("AudioContext") { return false }
    if speaker.output is none { open_output(AudioContext()) }
    resume()
    true
  }

  fn play(self, mood: Mood, key: Key, beats: Beats, struck_at: F64) {
    Output { context, mixer, .. } = speaker.output else return

    // Notes would pile up while the audio's clock is stopped, and then all sound at once.
    if context.state != :running { return }
    source = AudioBufferSourceNode(context, buffer: note_buffer(mood, key))
    source
      .connect(GainNode(context, gain: loudness(beats)))
      .connect(StereoPannerNode(context, pan: pan(key)))
      .connect(mixer)
    source.start(start_time(context.current_time, struck_at))
  }
}

// A strike falls between two frames, and is noticed at the second. So that the rhythm doesn't limp,
// every note is delayed alike, by about as long as its frame takes to reach the screen.
const usual_delay = 0.025
const longest_delay = 0.07

fn start_time(now: F64, struck_at: F64) -> F64 {
  if not (now <= struck_at + @clock_gap <= now + longest_delay) {
    @clock_gap = now + usual_delay - struck_at
  }

  struck_at + @clock_gap
}

fn note_buffer(mood: Mood, key: Key) -> AudioBuffer {
  if @notes.get((mood, key)) is some(buffer) { return buffer }
  wave = ring(mood, key)
  buffer = AudioBuffer(length: wave.size, sample_rate: sample_rate)
  buffer.copy_to_channel(wave, 0)
  @notes[(mood, key)] = buffer
  buffer
}
