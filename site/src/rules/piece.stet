// All that makes up a performance, and the short code in which it's saved and shared.
import ./keyboard { Beats, Key }
import ./mood { Mood }
import ./pattern { Balls, Highest, Length, Pattern, Throw, max_length }
import ./tune { ticks_per_beat }

pub table Tempo | label: Str | beats_per_minute: Int {
  study         | "Study"    | 80
  easy          | "Easy"     | 150
  lively        | "Lively"   | 200
  wild          | "Wild"     | 270
}

pub fn Tempo.tick_seconds(self) -> F64 { 60.0 / F64(@beats_per_minute * ticks_per_beat) }

// Every tempo's tick lasts a whole number of pulses, so ticks of several tempos add up exactly.
pub const pulses_per_second = 360

pub fn Tempo.tick_pulses(self) -> Int {
  claim result * ticks_per_beat * @beats_per_minute == 60 * pulses_per_second

  60 * pulses_per_second / (@beats_per_minute * ticks_per_beat)
}

pub type Piece { pub readonly pattern: Pattern, pub readonly mood: Mood, pub readonly tempo: Tempo }
  // A routine's pattern may be longer, but a piece's never is, however it was made.
  claim @pattern.throws.size <= max_length

pub fn Piece.new(take pattern: Pattern, mood: Mood, tempo: Tempo) -> Piece {
  proved require pattern.throws.size <= max_length

  Piece { pattern, mood, tempo }
}

pub fn Piece.with_pattern(self, take pattern: Pattern) -> Piece {
  proved require pattern.throws.size <= max_length

  Piece { ..self, pattern }
}

pub fn Piece.file_name(self) -> Text { "jugglers-piano-{@pattern.numbers()}-{@mood.name}" }

// What a first visit opens on.
pub fn opening() -> Piece {
  Piece.from_code("sunny.lively.7.753163353453.kmeibhfgeijh") else panic("the opening is valid")
}

// Such as "sunny.lively.5.5313.hEgi". After the mood, the tempo and the highest throw come the
// numbers, and then a letter for each throw's key, which is a capital if the throw is locked.
pub fn Piece.code(self) -> Text {
  keys = @pattern.throws.map(throw => "{Char(first_letter(throw.is_locked) + u8(throw.key))}")
  "{@mood.name}.{@tempo.name}.{@pattern.highest}.{@pattern.numbers()}.{keys.join("")}"
}

// A code may come from anywhere, so this gives none for one that breaks any rule.
pub fn Piece.from_code(code: Str) -> Piece? {
  [mood, tempo, highest, numbers, keys] = code.split('.').list() else return none
  if Length.of(numbers.size) is none or numbers.size != keys.size { return none }
  var throws = List<Throw>()
  for slot, digit in numbers.bytes { throws.push(try read_throw(digit, keys[slot])) }

  balls = try Balls.of(throws.sum(throw => throw.beats) / throws.size)
  Piece {
    pattern: try Pattern.of(balls, try Highest.of(try highest.to_int()), throws),
    mood: try Mood.from_name(mood),
    tempo: try Tempo.from_name(tempo),
  }
}

fn read_throw(digit: u8, letter: u8) -> Throw? {
  is_locked = letter is 'A'..='Z'
  Throw {
    beats: try Beats.of(try digit.to_digit(10)),
    key: try Key.of(Int(letter) - Int(first_letter(is_locked))),
    is_locked,
  }
}

fn first_letter(is_locked: Bool) -> u8 {
  if is_locked { 'A' } else { 'a' }
}
