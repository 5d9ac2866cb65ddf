// A recording of a piece, as a WAV file in 16-bit stereo.
import math { pi }
import ../rules/piece { Piece }
import ../rules/tune { notes, ticks_in_loop }
import ./synth { loudness, pan, ring, sample_rate, samples_per_note }

const channels = 2
const bytes_per_sample = 2

pub fn wav_of(piece: Piece) -> List<u8> {
  samples = mix_down(piece)
  var file = header(samples.size * bytes_per_sample)
  for sample in samples {
    file.put_le16(u16.wrap((sample * 32767.0).round().to_int_clamped(low: -32767, high: 32767)))
  }

  file
}

// The two channels' samples take turns. After the last loop, the last note is left to ring out.
fn mix_down(piece: Piece) -> List<F64> {
  loop_ticks = ticks_in_loop(piece.pattern)
  frames = frame_of(piece, piece.loops_in_recording() * loop_ticks) + samples_per_note
  var samples = List.filled(frames * channels, 0.0)
  for note in notes(piece.pattern) {
    wave = ring(piece.mood, note.key)

    // This is how a browser pans a sound, so the file is like what the page plays.
    angle = (pan(note.key) + 1.0) * pi / 4.0
    (left, right) = (loudness(note.beats) * angle.cos(), loudness(note.beats) * angle.sin())
    for round in 0..piece.loops_in_recording() {
      start = frame_of(piece, round * loop_ticks + note.tick)
      for at, sample in wave {
        samples[(start + at) * channels] += left * F64(sample)
        samples[(start + at) * channels + 1] += right * F64(sample)
      }
    }
  }

  samples
}

fn frame_of(piece: Piece, tick: Int) -> Int {
  (F64(tick) * piece.tempo.tick_seconds() * F64(sample_rate)).round().to_int_clamped()
}

fn header(data_bytes: Int) -> List<u8> {
  (format_bytes, uncompressed) = (u32(16), u16(1))
  var file = List<u8>()
  file.extend("RIFF")
  file.put_le32(u32(36 + data_bytes))
  file.extend("WAVEfmt ")
  file.put_le32(format_bytes)
  file.put_le16(uncompressed)
  file.put_le16(channels)
  file.put_le32(sample_rate)
  file.put_le32(sample_rate * channels * bytes_per_sample)
  file.put_le16(channels * bytes_per_sample)
  file.put_le16(8 * bytes_per_sample)
  file.extend("data")
  file.put_le32(u32(data_bytes))
  file
}
