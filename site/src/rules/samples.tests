// Patterns for tests.
import ./keyboard { Key, hand_on, nearest_in_reach }
import ./pattern { Pattern, Throw }

// Each throw is aimed as near to its key in `keys` as it can reach, or else at the middle.
pub fn throws_of(numbers: Str, keys: [Key] = []) -> List<Throw> {
  List.filled_by(numbers.size, slot => {
    beats = Int(numbers[slot] - '0')
    Throw { beats, key: nearest_in_reach(hand_on(slot), beats, keys.get(slot) else 7) }
  })
}

pub fn pattern_of(numbers: Str, keys: [Key] = [], highest: Int = 9) -> Pattern {
  throws = throws_of(numbers, keys: keys)
  Pattern.of(throws.sum(throw => throw.beats) / throws.size, highest, throws)
    else panic("{numbers} can't be juggled")
}
