// The throws that take the balls from the end of one pattern's loop to the start of another's.
import ./average { landing_of, lands_apart }
import ./due { Due, after_throw, due_at_top, heights_of, juggle }
import ./keyboard { Beats, Key, can_reach, hand_on, lowest_bounce, max_beats, nearest_in_reach }
import ./pattern { Pattern, Throw }

// After `max_beats` every ball has come down, and one more beat makes the number even.
pub const max_bridge_length = max_beats + 1

// A ball that lands within those beats can be sent wherever it's wanted. One that stays in the air
// throughout has to be on its way there already.
fn can_become(due: Due, wanted: Due, beats: Int) -> Bool { (due >> beats) & ~wanted == 0 }

// The shortest even run of throws from `from` to `wanted`, and of those, the one that starts
// lowest.
fn heights_between(from: Due, wanted: Due) -> List<Beats> {
  proved require from.count_ones() == wanted.count_ones()
  claim juggle(from, result) == some(wanted)
  claim result.size % 2 == 0 and result.size <= max_bridge_length

  var length = 0
  while not can_become(from, wanted, length) {
    invariant length % 2 == 0 and 0 <= length <= max_bridge_length

    length += 2
  }

  var heights = List<Beats>(), due = from
  for left in reverse 0..length {
    invariant juggle(from, heights) == some(due) and heights.size + left == length
    invariant can_become(due, wanted, left) and due.count_ones() == wanted.count_ones()

    (beats, next) = lowest_throw(due, wanted, left)
    heights.push(beats)
    due = next
  }

  heights
}

// The lowest throw after which `left` more will do, and how it leaves the balls due.
fn lowest_throw(due: Due, wanted: Due, left: Int) -> (Beats, Due) {
  claim after_throw(due, result.0) == some(result.1) and can_become(result.1, wanted, left)

  for beats in 0..=max_beats {
    if after_throw(due, beats) is some(next) and can_become(next, wanted, left) {
      return (beats, next)
    }
  }

  panic("a bridge of this length is possible")
}

const c5: Key = 7

// The key of the pattern's bounce that comes back to a hand on the beat `landing`.
fn key_landing_on(pattern: Pattern, landing: Int) -> Key? {
  claim every thrown in (landing - max_beats)..=landing {
    own = pattern.throws[thrown.floor_mod(pattern.throws.size)]
    if thrown + own.beats == landing {
      result == if own.bounces() { some(own.key) } else { none }
    }
  }

  for beats in lowest_bounce..=max_beats {
    invariant every lower in lowest_bounce..beats {
      landing_of(pattern, landing - lower) != landing
    }

    throw = pattern.throw_on(landing - beats)
    prove every thrown in (landing - max_beats)..=landing {
      thrown == landing - beats
        or landing_of(pattern, thrown) != landing_of(pattern, landing - beats)
    } by {
      if thrown != landing - beats { lands_apart(pattern, thrown, landing - beats) }
    }

    if throw.beats == beats { return throw.key }
  }

  none
}

// A throw that lands on the beat `landing` of the pattern aims where the pattern's own bounce would
// have, or at C5 if there's none.
spec fn borrows_key(throw: Throw, slot: Int, pattern: Pattern, landing: Int) -> Bool {
  every thrown in (landing - max_beats)..=landing {
    own = pattern.throws[thrown.floor_mod(pattern.throws.size)]
    if thrown + own.beats == landing {
      throw.key
        == nearest_in_reach(hand_on(slot), throw.beats, if own.bounces() { own.key } else { c5 })
    }
  }
}

pub fn bridge(from: Pattern, next: Pattern) -> List<Throw> {
  require from.balls == next.balls
  claim juggle(due_at_top(from), heights_of(result)) == some(due_at_top(next))
  claim result.size % 2 == 0 and result.size <= max_bridge_length
  claim every slot, throw in result { can_reach(hand_on(slot), throw.beats, throw.key) }
  claim every slot, throw in result {
    borrows_key(throw, slot, next, slot + throw.beats - result.size)
  }

  heights = heights_between(due_at_top(from), due_at_top(next))
  List.filled_by(heights.size, slot => {
    // The next pattern's beats are counted from the end of the bridge.
    beats = heights[slot]
    wanted = key_landing_on(next, slot + beats - heights.size) else c5
    Throw { beats, key: nearest_in_reach(hand_on(slot), beats, wanted) }
  })
}
