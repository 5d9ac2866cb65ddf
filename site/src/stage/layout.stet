// Where things stand on the stage. The keyboard lies on the floor, and is seen in perspective.
import ../rules/keyboard { Key, last_key }
import ../rules/mood { Mood }

pub const width = 960.0
pub const height = 540.0
pub const middle = width / 2.0
pub const horizon = 392.0
pub const ball_radius = 12.0

const keyboard_back = 442.0
const keyboard_front = 518.0
const key_width_at_back = 52.0
const key_width_at_front = 61.0

// How far toward the audience a black key comes, as a part of a white key's length.
const black_key_depth = 0.55

pub data Point { x: F64, y: F64 }

pub fn Point.moved(self, right: F64, down: F64) -> Point { Point { x: @x + right, y: @y + down } }

pub fn mix(from: F64, to: F64, part: F64) -> F64 { from + (to - from) * part }

// `across` counts white keys from the middle of the first, and `depth` goes from 0 at the back of
// the keyboard to 1 at its front.
pub fn on_keyboard(across: F64, depth: F64) -> Point {
  key_width = mix(key_width_at_back, key_width_at_front, depth)
  Point {
    x: middle + (across - F64(last_key) / 2.0) * key_width,
    y: mix(keyboard_back, keyboard_front, depth),
  }
}

// One of the piano's own keys, whether or not the mood uses it.
pub data PianoKey { across: F64, is_black: Bool }

pub fn piano_key(mood: Mood, key: Key) -> PianoKey {
  accidental = mood.accidental(key)
  PianoKey { across: F64(key) + F64(accidental) / 2.0, is_black: accidental != 0 }
}

// The black keys come last, since they lie on top of the white ones.
pub fn piano_keys() -> List<PianoKey> {
  whites = List.filled_by(last_key + 1, key => PianoKey { across: F64(key), is_black: false })
  blacks = [0, 1, 3, 4, 5, 7, 8, 10, 11, 12].map(key => {
    PianoKey { across: F64(key) + 0.5, is_black: true }
  })

  whites + blacks
}

pub fn PianoKey.corners(self) -> List<Point> {
  (half, depth) = if @is_black { (0.31, black_key_depth) } else { (0.475, 1.0) }
  [
    on_keyboard(@across - half, 0.0),
    on_keyboard(@across + half, 0.0),
    on_keyboard(@across + half, depth),
    on_keyboard(@across - half, depth),
  ]
}

// Where a ball touches the key. On a white one, that's clear of the black keys.
pub fn PianoKey.target(self) -> Point {
  on_keyboard(@across, if @is_black { 0.32 } else { 0.7 })
}
