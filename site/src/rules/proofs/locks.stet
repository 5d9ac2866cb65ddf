// Why a locked throw is never missed: the balls in play always allow the locks, and whatever she
// does on a beat keeps that so.
part of performance

spec fn is_locked_on(pattern: Pattern, beat: Int) -> Bool {
  pattern.throws[beat.floor_mod(pattern.throws.size)].is_locked
}

// How many of the locked throws on the beats `from..to` come down after `beat`.
spec fn locks_landing_after(pattern: Pattern, from: Int, to: Int, beat: Int) -> Int {
  decreases to - from
  claim result >= 0

  if to <= from { return 0 }
  locks_landing_after(pattern, from, to - 1, beat)
    + Int(is_locked_on(pattern, to - 1) and landing_of(pattern, to - 1) > beat)
}

spec fn flying_after(flights: [Flight], beat: Int) -> Int {
  flights.count(it => it.thrown + it.beats > beat)
}

spec fn leaves_room(flights: [Flight], pattern: Pattern, now: Int, beat: Int) -> Bool {
  not (is_locked_on(pattern, beat) and has_landing(flights, landing_of(pattern, beat)))
    and flying_after(flights, beat) + locks_landing_after(pattern, now + 1, beat + 1, beat)
      <= pattern.balls
}

spec fn allows_locks(flights: [Flight], pattern: Pattern, now: Int) -> Bool {
  every beat in (now + 1)..=(now + max_beats) { leaves_room(flights, pattern, now, beat) }
}

spec fn is_own(flight: Flight, pattern: Pattern) -> Bool {
  flight.thrown + flight.beats == landing_of(pattern, flight.thrown)
}

proof fn locks_are_throws(pattern: Pattern, from: Int, middle: Int, to: Int, beat: Int) {
  decreases to - middle
  require from <= middle <= to
  claim landing_after(pattern, from, middle, beat) + locks_landing_after(pattern, middle, to, beat)
    <= landing_after(pattern, from, to, beat)

  if middle < to { locks_are_throws(pattern, from, middle, to - 1, beat) }
}

proof fn first_lock_apart(pattern: Pattern, from: Int, to: Int, beat: Int) {
  decreases to - from
  require from < to
  claim locks_landing_after(pattern, from, to, beat)
    == locks_landing_after(pattern, from + 1, to, beat)
      + Int(is_locked_on(pattern, from) and landing_of(pattern, from) > beat)

  if from + 1 < to { first_lock_apart(pattern, from, to - 1, beat) }
}

spec fn thrown_before(flights: [Flight], to: Int, beat: Int) -> Int {
  flights.count(it => it.thrown < to and it.thrown + it.beats > beat)
}

proof fn one_throw_to_a_beat(flights: [Flight], pattern: Pattern, thrown: Int, beat: Int) {
  require land_apart(flights) and every it in flights { is_own(it, pattern) }

  spec is_flying =
    landing_of(pattern, thrown) > beat and has_landing(flights, landing_of(pattern, thrown))
  claim thrown_before(flights, thrown + 1, beat)
    <= thrown_before(flights, thrown, beat) + Int(is_flying)

  if flights.size > 0 {
    one_throw_to_a_beat(flights[..flights.size - 1], pattern, thrown, beat)
  }
}

proof fn own_balls_are_throws(flights: [Flight], pattern: Pattern, from: Int, to: Int, beat: Int) {
  decreases to - from
  require land_apart(flights) and every it in flights { is_own(it, pattern) and from <= it.thrown }
  claim thrown_before(flights, to, beat) <= landing_after(pattern, from, to, beat)

  if from < to {
    own_balls_are_throws(flights, pattern, from, to - 1, beat)
    one_throw_to_a_beat(flights, pattern, to - 1, beat)
  }
}

// The pattern's own balls allow all of its throws, and so the locked ones.
proof fn following_allows_locks(flights: [Flight], pattern: Pattern, now: Int) {
  require land_apart(flights)
  require every it in flights { is_own(it, pattern) and now - max_beats <= it.thrown <= now }
  claim allows_locks(flights, pattern, now)

  prove every beat in (now + 1)..=(now + max_beats) {
    leaves_room(flights, pattern, now, beat)
  } by {
    prove every it in flights { it.thrown + it.beats != landing_of(pattern, beat) } by {
      lands_apart(pattern, it.thrown, beat)
    }

    own_balls_are_throws(flights, pattern, now - max_beats, now + 1, beat)
    locks_are_throws(pattern, now - max_beats, now + 1, beat + 1, beat)
    never_more_balls(pattern, now - max_beats, beat)
  }
}

spec fn adds_no_locks(before: Pattern, after: Pattern) -> Bool {
  after.throws.size == before.throws.size and every slot, throw in after.throws {
    if throw.is_locked { before.throws[slot] == throw }
  }
}

proof fn fewer_locks(before: Pattern, after: Pattern, from: Int, to: Int, beat: Int) {
  decreases to - from
  require adds_no_locks(before, after)
  claim locks_landing_after(after, from, to, beat) <= locks_landing_after(before, from, to, beat)

  if from < to { fewer_locks(before, after, from, to - 1, beat) }
}

proof fn fewer_locks_allowed(flights: [Flight], before: Pattern, after: Pattern, now: Int) {
  require allows_locks(flights, before, now)
  require after.balls == before.balls and adds_no_locks(before, after)
  claim allows_locks(flights, after, now)

  prove every beat in (now + 1)..=(now + max_beats) { leaves_room(flights, after, now, beat) } by {
    fewer_locks(before, after, now + 1, beat + 1, beat)
  }
}

// Every ball has landed by the end of the beats that `allows_locks` looks at, so it holds for good.
proof fn leaves_room_for_good(flights: [Flight], pattern: Pattern, now: Int, beat: Int) {
  require allows_locks(flights, pattern, now) and now < beat
  require every it in flights { it.thrown <= now }
  claim leaves_room(flights, pattern, now, beat)

  if beat > now + max_beats {
    prove flying_after(flights, beat) == 0
    never_more_balls(pattern, now + 1, beat)
  }
}

// Her hand is never empty when a locked throw needs a ball.
proof fn empty_hand_allows_locks(flights: [Flight], pattern: Pattern, now: Int) {
  require flights.size == pattern.balls and allows_locks(flights, pattern, now - 1)
  require every it in flights { it.thrown < now < it.thrown + it.beats }
  claim if is_locked_on(pattern, now) { landing_of(pattern, now) == now }
  claim allows_locks(flights, pattern, now)

  prove every beat in (now + 1)..=(now + max_beats) {
    leaves_room(flights, pattern, now, beat)
  } by {
    leaves_room_for_good(flights, pattern, now - 1, beat)
    first_lock_apart(pattern, now, beat + 1, beat)
  }
}

// Room was already kept for a locked throw, so making it takes none from the others.
proof fn lock_allows_locks(flights: [Flight], ball: Int, own: Flight, pattern: Pattern) {
  spec now = own.thrown

  require 0 <= ball < flights.size and flights[ball].thrown + flights[ball].beats == now
  require allows_locks(flights, pattern, now - 1) and every it in flights { it.thrown < now }
  require is_own(own, pattern) and is_locked_on(pattern, now)

  claim not has_landing(flights, now + own.beats)
  claim allows_locks(flights.with_item_at(ball, own), pattern, now)

  after = flights.with_item_at(ball, own)
  prove every beat in (now + 1)..=(now + max_beats) { leaves_room(after, pattern, now, beat) } by {
    leaves_room_for_good(flights, pattern, now - 1, beat)
    first_lock_apart(pattern, now, beat + 1, beat)
    lands_apart(pattern, now, beat)
  }
}

proof fn landed_or_flying(flights: [Flight], now: Int, beat: Int) {
  require now <= beat
  claim landing_between(flights, now, beat) + flying_after(flights, beat)
    == flying_after(flights, now)

  if flights.size > 0 { landed_or_flying(flights[..flights.size - 1], now, beat) }
}

// Until the stand-in lands, no more balls are in the air than if they were the `wanted` ones, since
// none of those that land sooner is missing. Once it has landed, it's in nobody's way.
proof fn stand_in_allows_locks(
  flights: [Flight],
  ball: Int,
  stand_in: Flight,
  wanted: [Flight],
  pattern: Pattern,
) {
  spec now = stand_in.thrown
  spec landing = now + stand_in.beats

  require 0 <= ball < flights.size and flights[ball].thrown + flights[ball].beats == now
  require allows_locks(flights, pattern, now - 1) and every it in flights { it.thrown < now }
  require land_apart(flights) and land_apart(wanted) and flights.size == wanted.size
  require allows_locks(wanted, pattern, now) and has_landing(wanted, landing)
  require every it in wanted {
    if it.thrown + it.beats < landing { has_landing(flights, it.thrown + it.beats) }
  }

  require every it in wanted { now < it.thrown + it.beats }

  claim allows_locks(flights.with_item_at(ball, stand_in), pattern, now)

  after = flights.with_item_at(ball, stand_in)
  prove flying_after(flights, now) < flights.size and flying_after(wanted, now) == wanted.size
  prove every beat in (now + 1)..=(now + max_beats) { leaves_room(after, pattern, now, beat) } by {
    first_lock_apart(pattern, now, beat + 1, beat)
    if beat < landing {
      fills(flights, wanted, now, beat)
      landed_or_flying(flights, now, beat)
      landed_or_flying(wanted, now, beat)
    }
  }
}
