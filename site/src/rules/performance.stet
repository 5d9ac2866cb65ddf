// The balls in play, moved on a tick at a time. The pattern may change while they're in the air:
// each ball finishes its flight, and the juggler finds a way into the new pattern without a drop.
import ./average { average_is_ball_count, landing_after }
import ./keyboard { Beats, Key, can_reach, hand_on, lowest_bounce, max_beats, nearest_in_reach }
import ./pattern { Pattern, never_collides }
import ./tune { strike_delay, ticks_per_beat }

// One ball's journey, from the beat on which it's thrown to the beat on which it's thrown again.
pub data Flight { thrown: Int, beats: Beats, key: Key }

pub fn Flight.landing(self) -> Int { @thrown + @beats }

// The tick on which the ball hits its key, or none if it doesn't go to the floor.
pub fn Flight.strike_tick(self) -> Int? {
  if @beats < lowest_bounce { return none }
  @thrown * ticks_per_beat + strike_delay(@beats)
}

// Whether the pattern itself makes this throw, and it isn't just a way into the pattern.
pub fn Flight.belongs_to(self, pattern: Pattern) -> Bool { self == flight_on(pattern, @thrown) }

fn flight_on(pattern: Pattern, beat: Int) -> Flight {
  claim can_reach(hand_on(beat), result.beats, result.key)

  throw = pattern.throw_on(beat)
  Flight { thrown: beat, beats: throw.beats, key: throw.key }
}

spec fn land_apart(flights: [Flight]) -> Bool {
  every a, one in flights {
    every b, other in flights { a == b or one.landing() != other.landing() }
  }
}

// While all the balls follow a pattern, none is in the way of its next throw.
proof fn lands_alone(flights: [Flight], pattern: Pattern, beat: Int) {
  claim every it in flights {
    if it.thrown != beat and it.belongs_to(pattern) {
      it.landing() != beat + pattern.throw_on(beat).beats
    }
  }

  prove every it in flights {
    if it.thrown != beat {
      it.thrown + pattern.throw_on(it.thrown).beats != beat + pattern.throw_on(beat).beats
    }
  } by {
    never_collides(pattern, it.thrown, beat)
  }
}

// Each ball has one flight, and keeps its place in the list.
pub type Performance { pub readonly tick: Int, pub readonly flights: List<Flight> }
  claim @tick >= 0
  // No two balls reach a hand on the same beat.
  claim land_apart(@flights)
  // No ball is dropped: each has been thrown, and hasn't missed its next throw.
  claim every flight in @flights { flight.thrown <= @tick / ticks_per_beat < flight.landing() }
  claim every flight in @flights { can_reach(hand_on(flight.thrown), flight.beats, flight.key) }

// Joins a pattern that has always been going on.
pub fn Performance.new(pattern: Pattern, tick: Int) -> Performance {
  require tick >= 0
  claim result.tick == tick and result.follows(pattern)
  claim result.flights.size == pattern.balls

  beat = tick / ticks_per_beat
  var flights = List<Flight>()
  for thrown in (beat - max_beats)..=beat {
    invariant every it in flights { it.thrown < thrown and beat < it.landing() }
    invariant every it in flights {
      it.belongs_to(pattern) and can_reach(hand_on(it.thrown), it.beats, it.key)
    }

    // The pattern never collides, so each throw that's added has a landing to itself.
    invariant land_apart(flights)
    invariant flights.size == landing_after(pattern, beat - max_beats, thrown, beat)

    proof lands_alone(flights, pattern, thrown)
    flight = flight_on(pattern, thrown)
    if flight.landing() > beat { flights.push(flight) }
  }

  proof average_is_ball_count(pattern, beat)
  Performance { tick, flights }
}

pub fn Performance.follows(self, pattern: Pattern) -> Bool {
  @flights.all(flight => flight.belongs_to(pattern))
}

// Moves on one tick, and returns the ball that hits a key on it. This is where every note comes
// from.
pub fn Performance.step(edit self, pattern: Pattern) -> Flight? {
  claim @tick == old @tick + 1 and @flights.size == old @flights.size
  claim if result is some(struck) { @flights.has(struck) and struck.strike_tick() == @tick }
  claim every flight in @flights {
    if flight.strike_tick() == @tick { result == flight }
  }

  // A ball in the air is never moved, whatever has happened to the pattern.
  claim every ball, flight in old @flights {
    if @tick / ticks_per_beat < flight.landing() { @flights[ball] == flight }
  }

  claim if (old self).follows(pattern) { @follows(pattern) }

  beat = (@tick + 1) / ticks_per_beat
  if @flights.find_where(flight => flight.landing() == beat) is some(ball) {
    proof lands_alone(@flights, pattern, beat)
    @flights[ball] = next_flight(@flights, pattern, beat)
  }

  @tick += 1
  @flights.first_where(flight => flight.strike_tick() == @tick)
}

// Makes the pattern's own throw if it can. If a ball from an earlier pattern is in the way, this
// one stands in for the first of the pattern's balls that's missing, and plays its note.
fn next_flight(flights: [Flight], pattern: Pattern, beat: Int) -> Flight {
  proved require every flight in flights { flight.thrown < beat }
  claim result.thrown == beat and result.beats > 0
  claim can_reach(hand_on(beat), result.beats, result.key)
  claim every flight in flights { flight.landing() != result.landing() }

  own = flight_on(pattern, beat)
  if own.beats > 0 and is_free(flights, own.landing()) { return own }
  for beats in 1..max_beats {
    if is_free(flights, beat + beats) and key_due(pattern, beat + beats, beat) is some(key) {
      return Flight { thrown: beat, beats, key: nearest_in_reach(hand_on(beat), beats, key) }
    }
  }

  // No earlier throw can land this late, so it's always free.
  Flight { thrown: beat, beats: max_beats, key: own.key }
}

fn is_free(flights: [Flight], landing: Int) -> Bool {
  flights.all(flight => flight.landing() != landing)
}

// The key of the pattern's ball that lands on `landing`, if it's been thrown by `now`.
fn key_due(pattern: Pattern, landing: Int, now: Int) -> Key? {
  for thrown in (landing - max_beats)..=now {
    flight = flight_on(pattern, thrown)
    if flight.landing() == landing { return flight.key }
  }

  none
}
