// How strongly a frequency is present in the first tenth of a second.
fn strength(wave: [F32], hertz: F64) -> F64 {
  var sine = 0.0, cosine = 0.0
  for at, sample in wave[..sample_rate / 10] {
    angle = tau * hertz * F64(at) / F64(sample_rate)
    sine += F64(sample) * angle.sin()
    cosine += F64(sample) * angle.cos()
  }

  sine.hypot(cosine)
}

test "each voice is in tune with a concert piano" {
  (mood, key, hertz) = each(
    (Mood.sunny, 5, 440.0),
    (Mood.dreamy, 10, 739.99),
    (Mood.fiery, 1, 277.18),
    (Mood.wistful, 14, 1046.5),
  )
  wave = ring(mood, key)
  for wrong in [0.5, 0.944, 1.059, 2.0] {
    expect strength(wave, hertz) > 2.0 * strength(wave, hertz * wrong)
  }
}

test "a note starts and ends in silence, and doesn't clip" {
  wave = ring(each(Mood.sunny, Mood.dreamy, Mood.smoky), each(0, 14))
  expect wave[0] == 0.0 and wave[wave.size - 1] == 0.0
  expect wave.any(sample => sample > 0.4) and wave.all(sample => sample.abs() < 1.0)
}
