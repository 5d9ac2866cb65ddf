// Reads a pattern that a juggler types, such as "531", or says why it can't be juggled.
import ./growth { locked_or_blank }
import ./keyboard { Beats }
import ./pattern { Balls, Pattern, Throw, find_collision, keeps_locks, max_balls, max_length }

pub type Mistake =
  | not_digits
  | too_high
  | too_long
  | uneven(total: Int, count: Int)
  | collision(first: Int, second: Int)
  | wrong_balls(balls: Int)
  | disturbs_lock(slot: Int)

pub fn Mistake.explain(self) -> Text {
  match self {
    :not_digits => "Write a digit from 0 to 9 for each throw, as in 531."
    :too_high =>
      "She throws no higher than 9. If each digit is a throw, leave out the spaces and commas."
    :too_long =>
      "That’s too long. A loop has up to {max_length} beats, and an odd pattern has to fit twice."
    :uneven(total, count) =>
      "The throws must average to a whole number of balls, and {total} ÷ {count} doesn’t."
    :collision(first, second) =>
      "The throws on beats {first + 1} and {second + 1} would land together."
    :wrong_balls(balls) => "That takes {balls} balls, and she juggles from 1 to {max_balls}."
    :disturbs_lock(slot) =>
      "That would change the locked throw on beat {slot + 1}. Unlock it first."
  }
}

// The new pattern keeps the locks of the current one, and its other throws have yet to be aimed.
pub fn read_pattern(text: Str, current: Pattern) -> Pattern {
  claim if succeeds { keeps_locks(current.throws, result.throws) }

  typed = read_throws(text)
  total = typed.sum(throw => throw.beats)
  if total % typed.size != 0 { fail Mistake.uneven(total, typed.size) }
  if find_collision(typed) is some((first, second)) { fail Mistake.collision(first, second) }
  balls = Balls.of(total / typed.size) else fail Mistake.wrong_balls(total / typed.size)

  throws = List.filled_by(loop_length(typed.size, current), slot => {
    Throw { ..locked_or_blank(current.throws, slot), beats: typed[slot % typed.size].beats }
  })

  for slot, throw in current.throws {
    if throw.is_locked and throws.get(slot) != throw { fail Mistake.disturbs_lock(slot) }
  }

  highest = max(current.highest, typed.map(throw => throw.beats).max() else 0)
  Pattern.of(balls, highest, throws) else panic("a pattern that repeats is still a pattern")
}

fn read_throws(text: Str) -> List<Throw> {
  var throws = List<Throw>()
  for byte in text.bytes {
    if byte.is_space() or byte == ',' { continue }
    throws.push(Throw { beats: Beats(byte.to_digit(10) else fail Mistake.not_digits), key: 0 })
  }

  if throws.is_empty() { fail Mistake.not_digits }
  if has_two_digit_throw(text) { fail Mistake.too_high }
  if even_length(throws.size) > max_length { fail Mistake.too_long }
  throws
}

// A juggler who writes "11 1" may well mean an 11 and a 1, but "51 51" is four throws.
fn has_two_digit_throw(text: Str) -> Bool {
  spaced = text.replace(",", " ")
  groups = spaced.words().list()
  groups.size > 1 and groups.any(group => group.size == 2 and group.starts_with("1"))
}

fn even_length(count: Size) -> Int {
  if count % 2 == 0 { count } else { 2 * count }
}

// A short pattern is repeated, to make room for a tune and for any throw that's locked.
const shortest_tune = 8

fn loop_length(count: Size, current: Pattern) -> Int {
  last_lock = current.throws.find_last_where(throw => throw.is_locked) else 0
  once = even_length(count)
  min(max(shortest_tune, last_lock + 1).ceil_div(once), max_length / once) * once
}
