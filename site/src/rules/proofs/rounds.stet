// Why throws that leave the balls due as they found them are a valid pattern.
part of due

// How many beats the balls have still to wait, in all.
spec fn total_wait(due: u16) -> Int {
  Int(is_due(due, 1))
    + 2 * Int(is_due(due, 2))
    + 3 * Int(is_due(due, 3))
    + 4 * Int(is_due(due, 4))
    + 5 * Int(is_due(due, 5))
    + 6 * Int(is_due(due, 6))
    + 7 * Int(is_due(due, 7))
    + 8 * Int(is_due(due, 8))
}

// A throw adds its height to the wait, and its beat takes one off for each ball.
proof fn one_wait(due: Due, beats: Beats) {
  claim if after_throw(due, beats) is some(next) {
    total_wait(next) == total_wait(due) + beats - due.count_ones()
  }
}

proof fn waits_add_up(from: Due, throws: [Throw]) {
  claim if juggle(from, heights_of(throws)) is some(due) {
    due.count_ones() == from.count_ones()
      and total_wait(due) + from.count_ones() * throws.size
        == total_wait(from) + throws.sum(throw => throw.beats)
  }

  if throws.last() is some(last) {
    earlier = throws[..throws.size - 1]
    waits_add_up(from, earlier)
    prove heights_of(throws)[..earlier.size] == heights_of(earlier)
    if juggle(from, heights_of(earlier)) is some(due) { one_wait(due, last.beats) }
  }
}

proof fn one_throw(due: Due, beats: Beats, wait: Beats) {
  claim if after_throw(due, beats) is some(next) {
    not is_due(due, beats)
      and if wait > 0 and (wait == beats or is_due(due, wait)) { is_due(next, wait - 1) }
  }
}

// A ball is due on its landing until it gets there.
proof fn stays_due(from: Due, heights: [Beats], thrown: Int) {
  require 0 <= thrown < heights.size <= thrown + heights[thrown]
  claim if juggle(from, heights) is some(due) {
    is_due(due, thrown + heights[thrown] - heights.size)
  }

  now = heights.size - 1
  if thrown < now { stays_due(from, heights[..now], thrown) }
  if juggle(from, heights[..now]) is some(due) {
    one_throw(due, heights[now], thrown + heights[thrown] - now)
  }
}

proof fn land_in_turn(from: Due, heights: [Beats], early: Int, late: Int) {
  require 0 <= early < late < heights.size and juggle(from, heights) is not none
  claim early + heights[early] != late + heights[late]

  earlier = heights[..heights.size - 1]
  if late < earlier.size {
    land_in_turn(from, earlier, early, late)
  } else if late <= early + heights[early] {
    stays_due(from, earlier, early)
  }
}

// A throw comes down within three rounds of its own, so four rounds show any collision.
proof fn never_meet(due: Due, round: [Beats], a: Int, b: Int) {
  spec size = round.size

  require min_length <= size <= max_round_length and juggle(due, round) == some(due)
  require 0 <= a < size and 0 <= b < size and a != b

  claim (a + round[a]) % size != (b + round[b]) % size

  juggles_on(due, round, round)
  juggles_on(due, round + round, round + round)
  four = (round + round) + (round + round)
  (a_later, b_later) = (a + rounds_left(a + round[a], size), b + rounds_left(b + round[b], size))

  // These are the same two throws, in the rounds from which they both land in the fourth.
  prove four[a_later] == round[a] and four[b_later] == round[b] and a_later != b_later
  land_in_turn(due, four, min(a_later, b_later), max(a_later, b_later))
}

// How many beats of whole rounds put a landing in the fourth round.
spec fn rounds_left(landing: Int, size: Int) -> Int {
  require 0 <= landing < 4 * size
  claim landing + result == 3 * size + landing % size

  if landing < size { return 3 * size }
  if landing < 2 * size { return 2 * size }
  if landing < 3 * size { size } else { 0 }
}
