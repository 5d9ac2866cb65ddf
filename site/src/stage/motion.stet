// Where the hands and the balls are at any moment. Time is in beats.
import math { pi }
import ../rules/keyboard { Hand, hand_on, lowest_bounce }
import ../rules/mood { Mood }
import ../rules/pattern { Highest }
import ../rules/performance { Flight }
import ../rules/tune { strike_delay, ticks_per_beat }
import ./layout { Point, ball_radius, middle, mix, piano_key }

pub const hand_height = 322.0
const throw_spread = 44.0
const catch_spread = 82.0

// How long a ball rests in a hand before it's thrown.
const dwell = 0.5

// The height of the highest throw's peak, above the keys and above the hands.
const peak_over_keys = 388.0
const peak_over_hands = 228.0

pub fn side_of(hand: Hand) -> F64 {
  if hand == :left { -1.0 } else { 1.0 }
}

pub fn in_beats(ticks: Int) -> F64 { F64(ticks) / F64(ticks_per_beat) }

// Gravity is chosen so that the highest throw fills the stage, though the lowest patterns stay low.
pub fn gravity_for(highest: Highest) -> F64 {
  fall = max(in_beats(strike_delay(highest)), 3.6)
  2.0 * ((peak_over_keys.sqrt() + peak_over_hands.sqrt()) / fall).powi(2)
}

// A hand throws from the inside, swings out to catch, and scoops the ball back in.
pub fn hand_at(hand: Hand, time: F64) -> Point {
  since_throw = (time - F64(Int(hand))).floor_mod(2.0)
  swing = 2.0 - dwell
  angle = if since_throw < swing {
    pi * since_throw / swing
  } else {
    pi + pi * (since_throw - swing) / dwell
  }

  spread = mix(throw_spread, catch_spread, (1.0 - angle.cos()) / 2.0)
  Point { x: middle + side_of(hand) * spread, y: hand_height - 13.0 * angle.sin() }
}

// The middle of a ball, at a time from its throw to its next one.
pub fn ball_at(flight: Flight, time: F64, mood: Mood, stage_gravity: F64) -> Point {
  (thrown, caught) = (F64(flight.thrown), F64(flight.landing()) - dwell)
  catcher = hand_on(flight.landing())
  is_held = flight.beats == lowest_bounce - 1
  if is_held or time >= caught { return hand_at(catcher, time) }

  // A throw that's left over from a higher pattern would soar out of sight in this one's gravity.
  gravity = min(stage_gravity, gravity_for(max(flight.beats, lowest_bounce)))
  (start, end) = (hand_at(hand_on(flight.thrown), thrown), hand_at(catcher, caught))
  tick = flight.strike_tick() else return arc(start, end, time - thrown, caught - thrown, gravity)
  struck = in_beats(tick)
  target = piano_key(mood, flight.key).target()
  bounce = Point { x: target.x, y: target.y - ball_radius }
  if time < struck {
    return arc(start, bounce, time - thrown, struck - thrown, gravity)
  }

  arc(bounce, end, time - struck, caught - struck, gravity)
}

fn arc(from: Point, to: Point, time: F64, duration: F64, gravity: F64) -> Point {
  part = time / duration
  Point {
    x: mix(from.x, to.x, part),
    y: mix(from.y, to.y, part) - gravity * time * (duration - time) / 2.0,
  }
}
