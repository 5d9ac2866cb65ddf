// Makes the sound of one key, sample by sample, as a handful of sine waves that die away.
import math { tau }
import ../rules/keyboard { Beats, Key, last_key }
import ../rules/mood { Mood }

pub const sample_rate = 44_100
pub const samples_per_note: Int = 2 * sample_rate
const middle_c_hertz = 261.6256

// `ratio` is to the note's own frequency, and `seconds` is how long it takes to fall by two thirds.
data Partial { ratio: F64, gain: F64, seconds: F64 }

// A second string that's slightly out of tune makes a piano shimmer.
const piano = [
  Partial { ratio: 1.0, gain: 0.42, seconds: 0.36 },
  Partial { ratio: 1.003, gain: 0.16, seconds: 0.6 },
  Partial { ratio: 2.001, gain: 0.22, seconds: 0.3 },
  Partial { ratio: 3.005, gain: 0.1, seconds: 0.2 },
  Partial { ratio: 4.012, gain: 0.05, seconds: 0.13 },
  Partial { ratio: 5.025, gain: 0.03, seconds: 0.08 },
]

const celesta = [
  Partial { ratio: 1.0, gain: 0.4, seconds: 0.5 },
  Partial { ratio: 0.997, gain: 0.14, seconds: 0.65 },
  Partial { ratio: 2.0, gain: 0.1, seconds: 0.4 },
  Partial { ratio: 4.0, gain: 0.16, seconds: 0.25 },
  Partial { ratio: 6.27, gain: 0.05, seconds: 0.07 },
]

const marimba = [
  Partial { ratio: 1.0, gain: 0.66, seconds: 0.24 },
  Partial { ratio: 3.98, gain: 0.16, seconds: 0.06 },
  Partial { ratio: 9.9, gain: 0.04, seconds: 0.02 },
]

// The knock of the ball itself.
const thud = Partial { ratio: 0.37, gain: 0.14, seconds: 0.018 }

table voice(mood: Mood) -> [Partial] {
  :sunny or :wistful => piano
  :dreamy or :spooky => celesta
  :smoky or :fiery   => marimba
}

pub fn ring(mood: Mood, key: Key) -> List<F32> {
  hertz = middle_c_hertz * (F64(mood.pitch(key)) / 12.0).exp2()
  var wave = List.filled(samples_per_note, 0.0)
  for partial in voice(mood) { add_partial(edit wave, hertz, partial) }
  add_partial(edit wave, hertz, thud)
  List.filled_by(wave.size, at => F32(wave[at] * envelope(at)))
}

// Each sample of a fading sine wave follows from the two before it, which is quicker than `sin`.
fn add_partial(edit wave: [F64], hertz: F64, partial: Partial) {
  turn = tau * hertz * partial.ratio / F64(sample_rate)
  fade = (-1.0 / (partial.seconds * F64(sample_rate))).exp()
  pull = 2.0 * fade * turn.cos()
  var current = 0.0, next = partial.gain * fade * turn.sin()
  for edit sample in wave {
    sample += current
    (current, next) = (next, pull * next - fade * fade * current)
  }
}

// A note that started or stopped dead would click.
fn envelope(at: Int) -> F64 {
  attack = F64(at) / (0.003 * F64(sample_rate))
  release = F64(samples_per_note - 1 - at) / (0.4 * F64(sample_rate))
  min(1.0, min(attack, release))
}

// A ball that falls further hits harder.
pub fn loudness(beats: Beats) -> F64 { 0.28 + 0.03 * F64(beats) }

// A key is heard from where it lies, with -1 for the left ear alone and 1 for the right.
pub fn pan(key: Key) -> F64 { 1.2 * (F64(key) / F64(last_key) - 0.5) }
