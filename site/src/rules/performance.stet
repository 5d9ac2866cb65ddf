// The balls in play, moved on a tick at a time. The pattern may change while they're in the air:
// each ball finishes its flight, and the juggler finds a way into the new pattern without dropping
// a ball or missing a locked throw.
import ./average { average_is_ball_count, landing_after, landing_of, lands_apart, never_more_balls }
import ./keyboard { Beats, Key, can_reach, hand_on, lowest_bounce, max_beats, nearest_in_reach }
import ./pattern { Pattern, keeps_locks, never_collides }
import ./tune { Note, notes, strike_delay, ticks_in_loop, ticks_per_beat }

part proofs/landings
part proofs/locks

// One ball's journey, from the beat on which it's thrown to the beat on which it's thrown again.
pub data Flight { thrown: Int, beats: Beats, key: Key }

pub fn Flight.landing(self) -> Int { @thrown + @beats }

// The tick on which the ball hits its key, or none if it doesn't go to the floor.
pub fn Flight.strike_tick(self) -> Int? {
  if @beats < lowest_bounce { return none }
  @thrown * ticks_per_beat + strike_delay(@beats)
}

// Whether the pattern itself makes this throw, and it isn't just a way into the pattern.
pub fn Flight.belongs_to(self, pattern: Pattern) -> Bool { self == flight_on(pattern, @thrown) }

fn flight_on(pattern: Pattern, beat: Int) -> Flight {
  claim can_reach(hand_on(beat), result.beats, result.key)

  throw = pattern.throw_on(beat)
  Flight { thrown: beat, beats: throw.beats, key: throw.key }
}

spec fn land_apart(flights: [Flight]) -> Bool {
  every a, one in flights {
    every b, other in flights { a == b or one.landing() != other.landing() }
  }
}

// If the throw on `beat` is locked, it has been made, at its height and its key. A locked 0 is an
// empty hand.
spec fn keeps_lock_on(flights: [Flight], pattern: Pattern, beat: Int) -> Bool {
  throw = pattern.throws[beat.floor_mod(pattern.throws.size)]
  if not throw.is_locked { return true }
  if throw.beats == 0 {
    return every it in flights { it.thrown != beat }
  }

  any it in flights {
    it.thrown == beat and it.beats == throw.beats and it.key == throw.key
  }
}

// Each ball has one flight, and keeps its place in the list. `pattern` is the one that she's
// juggling, or working her way into.
pub type Performance {
  pub readonly pattern: Pattern,
  pub readonly tick: Int,
  pub readonly flights: List<Flight>,
}
  claim @tick >= 0
  // The stage has exactly the number of balls that the throws average to.
  claim @flights.size == @pattern.balls
  // No two balls reach a hand on the same beat.
  claim land_apart(@flights)
  // No ball is dropped: each has been thrown, and hasn't missed its next throw.
  claim every flight in @flights { flight.thrown <= @tick / ticks_per_beat < flight.landing() }
  claim every flight in @flights { can_reach(hand_on(flight.thrown), flight.beats, flight.key) }
  // There's always a way to make the locked throws that are still to come.
  claim allows_locks(@flights, @pattern, @tick / ticks_per_beat)

// Joins a pattern that has always been going on.
pub fn Performance.new(pattern: Pattern, tick: Int) -> Performance {
  require tick >= 0
  claim result.pattern == pattern and result.tick == tick and result.follows(pattern)

  Performance { pattern, tick, flights: in_play(pattern, tick / ticks_per_beat) }
}

// The pattern's own balls, just after its throw on `beat`.
fn in_play(pattern: Pattern, beat: Int) -> List<Flight> {
  claim result.size == pattern.balls and land_apart(result)
  claim every it in result { it.thrown <= beat < it.landing() and it.belongs_to(pattern) }
  claim every it in result { can_reach(hand_on(it.thrown), it.beats, it.key) }
  claim allows_locks(result, pattern, beat)

  var flights = List<Flight>()
  for thrown in (beat - max_beats)..=beat {
    invariant every it in flights { it.thrown < thrown and beat < it.landing() }
    invariant every it in flights {
      it.belongs_to(pattern) and can_reach(hand_on(it.thrown), it.beats, it.key)
    }

    // The pattern never collides, so each throw that's added has a landing to itself.
    invariant land_apart(flights)
    invariant flights.size == landing_after(pattern, beat - max_beats, thrown, beat)

    proof lands_alone(flights, pattern, thrown)
    flight = flight_on(pattern, thrown)
    if flight.landing() > beat { flights.push(flight) }
  }

  proof average_is_ball_count(pattern, beat)
  proof following_allows_locks(flights, pattern, beat)
  flights
}

pub fn Performance.follows(self, pattern: Pattern) -> Bool {
  @flights.all(flight => flight.belongs_to(pattern))
}

// A longer or shorter loop moves the locked throws in time, and a new lock adds one. The balls in
// the air may leave no way to make those.
pub fn Performance.can_work_into(self, pattern: Pattern) -> Bool {
  spec has_its_balls = pattern.balls == @pattern.balls
  spec adds_no_lock =
    pattern.length() == @pattern.length() and keeps_locks(pattern.throws, @pattern.throws)
  claim if has_its_balls and (adds_no_lock or @follows(pattern)) { result }

  beat = @tick / ticks_per_beat
  proof if has_its_balls and adds_no_lock { fewer_locks_allowed(@flights, @pattern, pattern, beat) }
  proof if @follows(pattern) { following_allows_locks(@flights, pattern, beat) }
  pattern.balls == @pattern.balls and can_make_locks(@flights, pattern, beat)
}

// Whether there's a way to make every locked throw after the beat `now`. No ball may be landing
// where one of those does, and they mustn't call for more balls in the air at once than there are.
fn can_make_locks(flights: [Flight], pattern: Pattern, now: Int) -> Bool {
  claim result == allows_locks(flights, pattern, now)

  for beat in (now + 1)..=(now + max_beats) {
    if not has_room(flights, pattern, now, beat) { return false }
  }

  true
}

fn has_room(flights: [Flight], pattern: Pattern, now: Int, beat: Int) -> Bool {
  claim result == leaves_room(flights, pattern, now, beat)

  throw = pattern.throw_on(beat)
  if throw.is_locked and not is_free(flights, beat + throw.beats) { return false }
  still_flying = flights.count(it => it.thrown + it.beats > beat)
  still_flying + locked_balls_on(pattern, now, beat) <= pattern.balls
}

// How many of the locked throws after the beat `now` will be in the air just after `beat`.
fn locked_balls_on(pattern: Pattern, now: Int, beat: Int) -> Int {
  claim result == locks_landing_after(pattern, now + 1, beat + 1, beat)

  var count = 0
  for thrown in (now + 1)..=beat {
    invariant count == locks_landing_after(pattern, now + 1, thrown, beat)

    throw = pattern.throw_on(thrown)
    if throw.is_locked and thrown + throw.beats > beat { count += 1 }
  }

  count
}

// Heads for another pattern, and leaves each ball where it is.
pub fn Performance.work_into(edit self, pattern: Pattern) {
  require @can_work_into(pattern)
  claim @pattern == pattern and @tick == old @tick and @flights == old @flights

  @pattern = pattern
}

// Moves on one tick, and returns the ball that hits a key on it. This is where every note comes
// from.
pub fn Performance.step(edit self) -> Flight? {
  claim @tick == old @tick + 1 and @pattern == old @pattern
  claim if result is some(struck) { @flights.has(struck) and struck.strike_tick() == @tick }
  claim every flight in @flights {
    if flight.strike_tick() == @tick { result == flight }
  }

  // A ball in the air is never moved, whatever has happened to the pattern.
  claim every ball, flight in old @flights {
    if @tick / ticks_per_beat < flight.landing() { @flights[ball] == flight }
  }

  // A ball is thrown on the beat that it lands, and never above the highest throw.
  claim every ball, flight in @flights {
    flight == old @flights[ball]
      or (flight.thrown == old @flights[ball].landing() and flight.beats <= @pattern.highest)
  }

  claim if @tick % ticks_per_beat == 0 { keeps_lock_on(@flights, @pattern, @tick / ticks_per_beat) }
  claim if (old self).follows(@pattern) { @follows(@pattern) }

  beat = (@tick + 1) / ticks_per_beat
  if @flights.find_where(flight => flight.landing() == beat) is some(ball) {
    @flights[ball] = next_flight(@flights, ball, @pattern, beat)
  } else {
    proof if @tick % ticks_per_beat == 1 { empty_hand_allows_locks(@flights, @pattern, beat) }
  }

  @tick += 1
  @flights.first_where(flight => flight.strike_tick() == @tick)
}

// Makes the pattern's own throw, unless a ball from an earlier pattern is in its way, or it would
// leave a locked throw with no ball. Then this one stands in for the first of the pattern's balls
// that's missing, and plays its note.
fn next_flight(flights: [Flight], ball: Int, pattern: Pattern, beat: Int) -> Flight {
  proved require flights.size == pattern.balls and land_apart(flights)
  proved require 0 <= ball < flights.size and flights[ball].landing() == beat
  proved require every it in flights { it.thrown < beat <= it.landing() }
  proved require allows_locks(flights, pattern, beat - 1)
  spec is_following = every it in flights { it.belongs_to(pattern) }
  claim result.thrown == beat and 0 < result.beats <= pattern.highest
  claim can_reach(hand_on(beat), result.beats, result.key)
  claim every flight in flights { flight.landing() != result.landing() }
  claim allows_locks(flights.with_item_at(ball, result), pattern, beat)
  claim if is_following or pattern.throw_on(beat).is_locked { result.belongs_to(pattern) }

  own = flight_on(pattern, beat)
  var with_own = flights.list()
  with_own[ball] = own
  proof if pattern.throw_on(beat).is_locked { lock_allows_locks(flights, ball, own, pattern) }
  proof if is_following {
    lands_alone(flights, pattern, beat)
    following_allows_locks(with_own, pattern, beat)
  }

  if own.beats > 0 and is_free(flights, own.landing()) and can_make_locks(with_own, pattern, beat) {
    return own
  }

  wanted = in_play(pattern, beat)
  missing = first_missing(flights, ball, wanted, beat)
  beats = missing.landing() - beat
  stand_in = Flight {
    thrown: beat,
    beats,
    key: nearest_in_reach(hand_on(beat), beats, missing.key),
  }

  proof stand_in_allows_locks(flights, ball, stand_in, wanted, pattern)
  stand_in
}

// Of the `wanted` flights, the first to land where no ball is going to. There always is one, since
// the ball in her hand isn't going anywhere yet.
fn first_missing(flights: [Flight], ball: Int, wanted: [Flight], beat: Int) -> Flight {
  proved require flights.size == wanted.size and land_apart(flights) and land_apart(wanted)
  proved require 0 <= ball < flights.size and flights[ball].landing() == beat
  proved require every it in wanted { it.thrown <= beat < it.landing() }
  claim never panics except [Flight.landing]
  claim wanted.has(result) and is_free(flights, result.landing())
  claim every it in wanted {
    if it.landing() < result.landing() { not is_free(flights, it.landing()) }
  }

  proof one_is_missing(flights, ball, wanted, beat)
  wanted.filter(it => is_free(flights, it.landing())).min_by(it => it.landing())
    else panic("there are as many balls as landings")
}

fn is_free(flights: [Flight], landing: Int) -> Bool {
  flights.all(flight => flight.landing() != landing)
}

// The score and the WAV file are written from a pattern's notes, and the stage plays its flights.
// This is why they agree: in any loop, a throw strikes on its note's tick and its note's key.
pub proof fn strikes_as_written(pattern: Pattern, flight: Flight, note: Note) {
  require flight.belongs_to(pattern) and notes(pattern).has(note)
  require flight.thrown.floor_mod(pattern.throws.size) == note.slot
  claim flight.key == note.key
  claim flight.strike_tick() is some(tick) and tick.floor_mod(ticks_in_loop(pattern)) == note.tick
}
