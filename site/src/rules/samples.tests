// Patterns, pieces and routines for tests.
import random
import ./growth { Recipe, regrow }
import ./keyboard { Key, hand_on, nearest_in_reach }
import ./pattern { Pattern, Throw, max_length }
import ./piece { Piece }
import ./routine { Act, Routine }
import ./show { Show }

// Each throw is aimed as near to its key in `keys` as it can reach, or else at the middle.
pub fn throws_of(numbers: Str, keys: [Key] = []) -> List<Throw> {
  List.filled_by(numbers.size, slot => {
    beats = Int(numbers[slot] - '0')
    Throw { beats, key: nearest_in_reach(hand_on(slot), beats, keys.get(slot) else 7) }
  })
}

pub fn pattern_of(numbers: Str, keys: [Key] = [], highest: Int = 9) -> Pattern {
  throws = throws_of(numbers, keys: keys)
  Pattern.of(throws.sum(throw => throw.beats) / throws.size, highest, throws)
    else panic("{numbers} can't be juggled")
}

// What `from` regrows into, which is the same each time for one seed. It's none if the recipe can't
// be juggled around the locks.
pub fn try_growing(recipe: Recipe, seed: Int, from: Pattern = pattern_of("3333")) -> Pattern? {
  var rng = random.new(seed)
  regrow(from, recipe, edit rng)
}

pub fn grown(recipe: Recipe, seed: Int, from: Pattern = pattern_of("3333")) -> Pattern {
  try_growing(recipe, seed, from: from) else panic("it grows")
}

pub fn with_locks(take pattern: Pattern, slots: [Int]) -> Pattern {
  for slot in slots {
    if not pattern.throws[slot].is_locked { pattern.toggle_lock(slot) }
  }

  pattern
}

// The slots whose bits are set, so that counting up the masks tries every choice of locks.
pub fn slots_in(mask: Int) -> List<Int> {
  List.filled_by(max_length, slot => slot).filter(slot => (mask >> slot) % 2 == 1)
}

pub fn piece_of(code: Str) -> Piece { Piece.from_code(code) else panic("{code} isn't a piece") }

// The pieces that the routines in tests are made of, each under a letter. O is the opening piece.
pub table code_of(letter: Str) -> Str {
  "A"  => "sunny.lively.5.3333.hjhl"
  "B"  => "sunny.lively.5.5151.bili"
  "C"  => "sunny.lively.5.5313.hfgi"
  "D"  => "wistful.easy.5.5151.CIJI"
  "E"  => "sunny.lively.5.2352.gkfi"
  "F"  => "sunny.lively.9.009009.gihigj"
  "G"  => "sunny.lively.7.7171.hiji"
  "H"  => "sunny.study.9.7777777777777777.hjhjhjhjhjhjhjhj"
  "I"  => "spooky.study.9.9595959595959595.hjhjhjhjhjhjhjhj"
  "O"  => "sunny.lively.7.753163353453.kmeibhfgeijh"
  else => "no such piece"
}

// "A2" is two loops of the piece A.
pub fn act_of(word: Str, id: Str) -> Act {
  Act { id, name: word[..1], piece: piece_of(code_of(word[..1])), loops: Int(word[1] - '0') }
}

// Such as "A2 B1". Each act's id is its place.
pub fn routine_of(words: Str) -> Routine {
  var routine = Routine()
  for place, word in words.words().list() {
    routine.insert(act_of(word, "{place}")) catch refusal { panic("{refusal.explain()}") }
  }

  routine
}

pub fn show_of(words: Str) -> Show { Show.of_routine(routine_of(words)) else panic("it has acts") }
