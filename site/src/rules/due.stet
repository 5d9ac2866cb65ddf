// When the balls are due in a hand, which is all that decides what can be thrown next. Jugglers
// call it a state.
import ./average { average_is_ball_count, landing_after, landing_of, lands_apart }
import ./keyboard { Beats, max_beats }
import ./pattern { Pattern, Throw, landing_slot, min_length }

part proofs/loops
part proofs/rounds

// Bit n is set if a ball is due n beats from now. None is due as late as `max_beats`.
pub type Due = u16 where it < due_limit
const due_limit = 1 << max_beats

// How the balls are due a beat later, or none if that throw can't be made. A 0 takes an empty hand,
// and any other throw takes a ball and a free landing.
pub fn after_throw(due: Due, beats: Beats) -> Due? {
  claim if result is some(next) { next.count_ones() == due.count_ones() }

  is_landing_taken = (due >> beats) & 1 == 1
  if is_landing_taken or (beats > 0 and due & 1 == 0) { return none }
  (due | (1 << beats)) >> 1
}

// How they're due after a run of throws, or none if any of those can't be made.
pub spec fn juggle(from: Due, heights: [Beats]) -> Due? {
  last = heights.last() else return from
  after_throw(try juggle(from, heights[..heights.size - 1]), last)
}

pub spec fn heights_of(throws: [Throw]) -> [Beats] { throws.map(throw => throw.beats) }

// How they're due as a loop begins, if the pattern has always been going on.
pub fn due_at_top(pattern: Pattern) -> Due {
  claim result.count_ones() == pattern.balls
  claim juggle(result, heights_of(pattern.throws)) == some(result)

  var due: Due = 0
  for thrown in -max_beats..0 {
    invariant due == due_from(pattern, -max_beats, thrown, 0)

    landing = thrown + pattern.throw_on(thrown).beats
    if landing >= 0 { due |= 1 << landing }
  }

  proof has_every_ball(pattern, 0)
  proof loop_is_juggled(pattern, pattern.throws.size)
  proof due_repeats(pattern, -max_beats, 0, 0)
  due
}

pub proof fn juggles_on(from: Due, first: [Beats], then: [Beats]) {
  claim juggle(from, first + then) == match juggle(from, first) {
    some(between) => juggle(between, then)
    none => none
  }

  if then.size > 0 { juggles_on(from, first, then[..then.size - 1]) }
}

// The proof lays four rounds end to end, and a list's size has a limit. So a round needs one too,
// and any will do that's far under that and above the longest routine.
const max_round_length = 1 << 40

// Throws that leave the balls due as they found them can go round for ever.
pub proof fn goes_round(due: Due, throws: [Throw]) {
  require min_length <= throws.size <= max_round_length
  require juggle(due, heights_of(throws)) == some(due)
  claim throws.sum(throw => throw.beats) == due.count_ones() * throws.size
  claim every a in 0..throws.size {
    every b in 0..throws.size { a == b or landing_slot(throws, a) != landing_slot(throws, b) }
  }

  waits_add_up(due, throws)
  prove every a in 0..throws.size {
    every b in 0..throws.size { a == b or landing_slot(throws, a) != landing_slot(throws, b) }
  } by {
    if a != b { never_meet(due, heights_of(throws), a, b) }
  }
}
