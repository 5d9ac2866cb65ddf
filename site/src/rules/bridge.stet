// The throws that take the balls from the end of one pattern's loop to the start of another's.
import ./keyboard { Beats, Key, hand_on, lowest_bounce, max_beats, nearest_in_reach }
import ./pattern { Pattern, Throw }

// The beats on which the balls are due in a hand: bit n is set if one is due n beats from now.
// Jugglers call this a state.
pub type Due = u16 where it < 1 << max_beats

// How the balls are due as a loop begins, if the pattern has always been going on.
pub fn due_at_top(pattern: Pattern) -> Due {
  var due: Due = 0
  for thrown in -max_beats..0 {
    landing = thrown + pattern.throw_on(thrown).beats
    if landing >= 0 { due |= 1 << landing }
  }

  due
}

// How they're due a beat later, or none if that throw can't be made. A 0 takes an empty hand, and
// any other throw takes a ball and a free landing.
pub fn after_throw(due: Due, beats: Beats) -> Due? {
  is_landing_taken = (due >> beats) & 1 == 1
  if is_landing_taken or (beats > 0 and due & 1 == 0) { return none }
  (due | (1 << beats)) >> 1
}

// A ball that lands within those beats can be sent wherever it's wanted. One that stays in the air
// throughout has to be on its way there already.
fn can_become(due: Due, wanted: Due, beats: Int) -> Bool { (due >> beats) & ~wanted == 0 }

// By then every ball has landed.
pub const longest_bridge = 10

// The shortest even run of throws from `from` to `wanted`, and of those, the one that starts
// lowest.
fn heights_between(from: Due, wanted: Due) -> List<Beats> {
  require from.count_ones() == wanted.count_ones()

  var length = 0
  while not can_become(from, wanted, length) { length += 2 }

  var heights = List<Beats>(), due = from
  for left in reverse 0..length {
    (beats, next) = lowest_throw(due, wanted, left)
    heights.push(beats)
    due = next
  }

  heights
}

// The lowest throw after which `left` more will do, and how it leaves the balls due.
fn lowest_throw(due: Due, wanted: Due, left: Int) -> (Beats, Due) {
  for beats in 0..=max_beats {
    if after_throw(due, beats) is some(next) and can_become(next, wanted, left) {
      return (beats, next)
    }
  }

  panic("a bridge of this length is possible")
}

const c5: Key = 7

// The key of the pattern's bounce that comes back to a hand on the beat `landing`.
fn key_landing_on(pattern: Pattern, landing: Int) -> Key? {
  for beats in lowest_bounce..=max_beats {
    throw = pattern.throw_on(landing - beats)
    if throw.beats == beats { return throw.key }
  }

  none
}

pub fn bridge(from: Pattern, next: Pattern) -> List<Throw> {
  require from.balls == next.balls

  heights = heights_between(due_at_top(from), due_at_top(next))
  List.filled_by(heights.size, slot => {
    // The next pattern's beats are counted from the end of the bridge.
    beats = heights[slot]
    wanted = key_landing_on(next, slot + beats - heights.size) else c5
    Throw { beats, key: nearest_in_reach(hand_on(slot), beats, wanted) }
  })
}
