// A recording of a show, as a WAV file in 16-bit stereo.
import math { pi }
import ../rules/keyboard { Key }
import ../rules/mood { Mood }
import ../rules/piece { pulses_per_second }
import ../rules/show { Show }
import ../rules/tune { Note, notes }
import ./synth { loudness, pan, ring, sample_rate, samples_per_note }

const channels = 2
const bytes_per_sample = 2

// A routine may last five minutes, which would take over 200 MB to mix all at once.
const frames_per_block = 100_000

pub fn wav_of(show: Show) -> List<u8> {
  mix = Mix(show)
  data_bytes = mix.frames * channels * bytes_per_sample
  var file = header(data_bytes)
  file.reserve(data_bytes)
  for from in 0..mix.frames by frames_per_block {
    for sample in mix.samples(from, min(from + frames_per_block, mix.frames)) {
      file.put_le16(u16.wrap((sample * 32767.0).round().to_int_clamped(low: -32767, high: 32767)))
    }
  }

  file
}

data Strike { frame: Int, note: Note, mood: Mood }

// Every strike in a recording, and the sound of each key that's struck.
data Mix { frames: Int, strikes: List<Strike>, waves: Map<(Mood, Key), List<F32>> }

fn Mix.new(show: Show) -> Mix {
  (rounds, round_pulses) = (show.rounds_in_recording(), show.pulses_in_round())
  var strikes = List<Strike>(), waves = Map<(Mood, Key), List<F32>>()
  for note in notes(show.pattern) {
    mood = show.passage_on(note.tick).mood
    if not waves.has((mood, note.key)) { waves[(mood, note.key)] = ring(mood, note.key) }
    for round in 0..rounds {
      frame = frame_of(round * round_pulses + show.pulses_to(note.tick))
      strikes.push(Strike { frame, note, mood })
    }
  }

  // After the last round, the last note is left to ring out.
  Mix { frames: frame_of(rounds * round_pulses) + samples_per_note, strikes, waves }
}

// The frames `from..to`, in which the two channels' samples take turns.
fn Mix.samples(self, from: Int, to: Int) -> List<F64> {
  var samples = List.filled((to - from) * channels, 0.0)
  for Strike { frame, note, mood } in @strikes {
    wave = @waves.get((mood, note.key)) else panic("each strike has its sound")

    // This is how a browser pans a sound, so the file is like what the page plays.
    angle = (pan(note.key) + 1.0) * pi / 4.0
    (left, right) = (loudness(note.beats) * angle.cos(), loudness(note.beats) * angle.sin())
    for at in max(from, frame)..min(to, frame + wave.size) {
      sample = F64(wave[at - frame])
      samples[(at - from) * channels] += left * sample
      samples[(at - from) * channels + 1] += right * sample
    }
  }

  samples
}

// The nearest one.
fn frame_of(pulses: Int) -> Int {
  (pulses * sample_rate + pulses_per_second / 2) / pulses_per_second
}

fn header(data_bytes: Int) -> List<u8> {
  (format_bytes, uncompressed) = (u32(16), u16(1))
  var file = List<u8>()
  file.extend("RIFF")
  file.put_le32(u32(36 + data_bytes))
  file.extend("WAVEfmt ")
  file.put_le32(format_bytes)
  file.put_le16(uncompressed)
  file.put_le16(channels)
  file.put_le32(sample_rate)
  file.put_le32(sample_rate * channels * bytes_per_sample)
  file.put_le16(channels * bytes_per_sample)
  file.put_le16(8 * bytes_per_sample)
  file.extend("data")
  file.put_le32(u32(data_bytes))
  file
}
