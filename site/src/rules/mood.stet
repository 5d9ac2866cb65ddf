// A mood tunes the keyboard to a scale. Every scale starts on C and has seven steps, so a tune
// keeps its shape in any of them.
import ./keyboard { Key }

pub table Mood | label: Str | scale: Str          | semitones: [Int] {
  sunny        | "Sunny"    | "major"             | [0, 2, 4, 5, 7, 9, 11]
  dreamy       | "Dreamy"   | "Lydian"            | [0, 2, 4, 6, 7, 9, 11]
  smoky        | "Smoky"    | "Dorian"            | [0, 2, 3, 5, 7, 9, 10]
  wistful      | "Wistful"  | "minor"             | [0, 2, 3, 5, 7, 8, 10]
  spooky       | "Spooky"   | "Hungarian minor"   | [0, 2, 3, 6, 7, 8, 11]
  fiery        | "Fiery"    | "Phrygian dominant" | [0, 1, 4, 5, 7, 8, 10]
}

pub const steps_per_octave = 7
const letters = ["C", "D", "E", "F", "G", "A", "B"]
const first_octave = 4

// How many semitones a key is above middle C.
pub fn Mood.pitch(self, key: Key) -> Int {
  key / steps_per_octave * 12 + @semitones[key % steps_per_octave]
}

// This is -1 for a flat, 1 for a sharp and 0 for a white key.
pub fn Mood.accidental(self, key: Key) -> Int { @pitch(key) - Mood.sunny.pitch(key) }

// Such as "E♭".
pub fn Mood.letter(self, key: Key) -> Text {
  letters[key % steps_per_octave] + ["♭", "", "♯"][@accidental(key) + 1]
}

// Such as "E♭4".
pub fn Mood.note_name(self, key: Key) -> Text {
  "{@letter(key)}{first_octave + key / steps_per_octave}"
}

test "each mood spells its scale" {
  expect Mood.all.map(mood => [0, 1, 2, 3, 4, 5, 6].map(key => mood.letter(key)).join(" ")) == [
    "C D E F G A B",
    "C D E F♯ G A B",
    "C D E♭ F G A B♭",
    "C D E♭ F G A♭ B♭",
    "C D E♭ F♯ G A♭ B",
    "C D♭ E F G A♭ B♭",
  ]
}

test "the keyboard runs from C4 to C6" {
  expect [0, 6, 7, 14].map(key => Mood.smoky.note_name(key)) == ["C4", "B♭4", "C5", "C6"]
  expect [0, 6, 7, 14].map(key => Mood.smoky.pitch(key)) == [0, 10, 12, 24]
}
