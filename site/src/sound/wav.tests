import ../rules/samples { piece_of, show_of }

fn solo(code: Str) -> Show { Show.of_piece(piece_of(code)) }

fn mix_down(show: Show) -> List<F64> {
  mix = Mix(show)
  mix.samples(0, mix.frames)
}

// The loudest sample in one channel, between two times in seconds.
fn peak(file: [u8], channel: Int, from: F64, to: F64) -> Int {
  var loudest = 0
  for frame in (from * 44100.0).to_int_clamped()..(to * 44100.0).to_int_clamped() {
    sample = file.le16(44 + frame * 4 + channel * 2) else panic("the file is too short")
    loudest = max(loudest, Int(i16.wrap(sample)).abs())
  }

  loudest
}

test "the header describes the samples that follow it" {
  // Five loops of 1.6 seconds, and two seconds to ring out.
  file = wav_of(solo("smoky.easy.4.4000.chhh"))
  expect file.size == 44 + 10 * 44100 * 4
  expect file[..4] == "RIFF".bytes
    and file[8..16] == "WAVEfmt ".bytes
    and file[36..40] == "data".bytes
  expect [4, 16, 24, 28, 40].map(at => Int(file.le32(at) else 0))
    == [file.size - 8, 16, 44100, 176400, file.size - 44]
  expect [20, 22, 32, 34].map(at => Int(file.le16(at) else 0)) == [1, 2, 4, 16]
}

test "a lone ball is heard when it strikes, in every loop, and from its side of the keyboard" {
  file = wav_of(solo("smoky.easy.4.4000.chhh"))
  expect peak(file, 0, 0.0, 0.8) == 0
  for strike in [0.8, 2.4, 4.0, 5.6, 7.2] {
    expect peak(file, 0, strike - 0.1, strike) < 50 and peak(file, 0, strike, strike + 0.02) > 4000
  }

  expect peak(file, 0, 0.8, 0.9) > 2 * peak(file, 1, 0.8, 0.9)
}

test "the file has the note of the key that's struck, in the piece's mood" {
  samples = mix_down(solo("smoky.easy.4.4000.chhh"))

  // E♭4 is 311 Hz. By a second in, only the marimba's lowest partial is left.
  var rises = 0
  for frame in 44100..2 * 44100 {
    if samples[2 * frame] <= 0.0 and samples[2 * frame + 2] > 0.0 { rises += 1 }
  }

  expect rises == 311
}

test "the highest throws at the fastest tempo don't clip, even all on one key" {
  mood = each("sunny", "dreamy", "smoky")
  keys = each("hhhh", "dddd", "llll")
  expect mix_down(solo("{mood}.wild.9.7777.{keys}")).all(sample => sample.abs() < 1.0)
}

// How strongly a frequency is present in the left channel, for a twentieth of a second.
fn strength(samples: [F64], hertz: F64, from: F64) -> F64 {
  first = (from * 44100.0).to_int_clamped()
  var sine = 0.0, cosine = 0.0
  for frame in first..first + 2205 {
    angle = 2.0 * pi * hertz * F64(frame) / 44100.0
    sine += samples[2 * frame] * angle.sin()
    cosine += samples[2 * frame] * angle.cos()
  }

  sine.hypot(cosine)
}

test "each note of a tune begins when its ball strikes, on the beat or off it" {
  samples = mix_down(solo("smoky.study.7.7531.aejh"))

  // A loop takes three seconds, and a tick 0.375. These are the second loop's G4, C4 and E♭5.
  for (strike, hertz) in [(3.0, 392.0), (3.375, 261.63), (5.25, 622.25)] {
    expect strength(samples, hertz, strike) > 10.0 * strength(samples, hertz, strike - 0.05)
  }
}

test "a routine's notes come in each act's tempo, and in the mood in force as they strike" {
  samples = mix_down(show_of("A1 D1"))

  // Two rounds of 4.2 seconds, and two seconds to ring out.
  expect samples.size == 2 * 458_640
  (c5, e5, g5, f4, e_flat_4, e_flat_5) = (523.25, 659.26, 783.99, 349.23, 311.13, 622.25)
  tune = [
    (0.0, g5), (0.3, c5), (0.6, e5), (0.9, c5), (1.2, g5), (1.5, f4), (2.2, e_flat_5),
    (3.0, e_flat_4), (3.8, e_flat_5),
  ]
  round = each(0.0, 4.2)
  for (time, hertz) in tune {
    strike = round + time
    expect strength(samples, hertz, strike) > 1.5 * strength(samples, hertz * 1.0595, strike)
    if strike > 0.0 {
      expect strength(samples, hertz, strike) > 1.5 * strength(samples, hertz, strike - 0.05)
    }
  }

  expect Mix(show_of("A1 D1")).strikes.size == 2 * tune.size
}

test "the file is the whole mix, with no seam between its blocks" {
  show = show_of("A1 D1")
  (file, samples) = (wav_of(show), mix_down(show))
  expect file.size == 44 + 2 * samples.size
  var worst = 0.0
  for at, sample in samples {
    written = i16.wrap(file.le16(44 + 2 * at) else panic("the file is too short"))
    worst = max(worst, (F64(written) - sample * 32767.0).abs())
  }

  expect worst <= 0.5
}
