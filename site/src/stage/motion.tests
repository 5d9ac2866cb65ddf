import ../rules/keyboard { Beats, Key }
import ./layout { piano_keys }

fn distance(a: Point, b: Point) -> F64 { (a.x - b.x).hypot(a.y - b.y) }

test "a ball touches its key on the tick that it strikes, and at no other time" (
  thrown: u8,
  beats: Beats,
  key: Key,
  mood: Mood,
  highest: Highest,
) {
  flight = Flight { thrown, beats, key }
  target = piano_key(mood, key).target()
  for tick in flight.thrown * ticks_per_beat..flight.landing() * ticks_per_beat {
    ball = ball_at(flight, in_beats(tick), mood, gravity_for(highest))
    underside = Point { x: ball.x, y: ball.y + ball_radius }
    if flight.strike_tick() == tick {
      expect distance(underside, target) < 0.001
    } else {
      expect underside.y < target.y - 20.0
    }
  }
}

// A ball finishes its flight when the pattern changes, so it may be above the highest throw.
test "a ball goes from hand to hand without a jump, and stays on the stage" (
  thrown: u8,
  beats: Beats,
  key: Key,
  mood: Mood,
  highest: Highest,
) {
  if beats == 0 { return }
  flight = Flight { thrown, beats, key }
  var last = hand_at(hand_on(thrown), F64(thrown))
  for step in 0..=beats * 100 {
    ball = ball_at(flight, F64(thrown) + F64(step) / 100.0, mood, gravity_for(highest))
    expect distance(ball, last) < 8.0 and ball.y > ball_radius
    last = ball
  }

  expect distance(last, hand_at(hand_on(flight.landing()), F64(flight.landing()))) < 0.001
}

test "each note of each mood is on the piano key that has its pitch" (mood: Mood, key: Key) {
  chromatic = piano_keys().sorted_by(it => (it.across * 2.0).to_int_clamped())
  expect chromatic[mood.pitch(key)] == piano_key(mood, key)
}
