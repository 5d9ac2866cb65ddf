// The floor keyboard, and how much of it a throw can reach.

// A key is counted in steps of the scale, from the left, over two octaves. The mood decides whether
// a step is played on its white key or on the black one beside it.
pub const last_key = 14
pub type Key = Int where 0 <= it <= last_key

// The hands take turns, and are named as the audience sees them.
pub table Hand | key_below: Key {
  left         | 6
  right        | 8
}

pub fn hand_on(beat: Int) -> Hand {
  if beat % 2 == 0 { :left } else { :right }
}

// How many beats pass before a ball is thrown again. Jugglers write each throw as one digit.
pub const max_beats = 9
pub type Beats = Int where 0 <= it <= max_beats

// A 0 is an empty hand, a 1 is handed across and a 2 is held, so none of those reaches the floor.
pub const lowest_bounce = 3

// A longer flight can stray further: a 5 reaches five keys either side of the hand that throws it.
pub fn can_reach(hand: Hand, beats: Beats, key: Key) -> Bool {
  beats < lowest_bounce or (key - hand.key_below).abs() <= beats
}

pub fn nearest_in_reach(hand: Hand, beats: Beats, wanted: Key) -> Key {
  claim can_reach(hand, beats, result)
  claim every key: Key {
    if can_reach(hand, beats, key) { (result - wanted).abs() <= (key - wanted).abs() }
  }

  if beats < lowest_bounce { return wanted }
  wanted.clamp(hand.key_below - beats, hand.key_below + beats)
}

expect nearest_in_reach(:left, 3, 0) == 3
expect nearest_in_reach(:left, 3, 14) == 9
expect nearest_in_reach(:right, 5, 0) == 3
expect nearest_in_reach(:right, 9, 0) == 0
