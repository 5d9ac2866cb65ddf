// Lemmas about the beats on which balls land.
part of performance

// While all the balls follow a pattern, none is in the way of its next throw.
proof fn lands_alone(flights: [Flight], pattern: Pattern, beat: Int) {
  claim every it in flights {
    if it.thrown != beat and it.belongs_to(pattern) {
      it.landing() != beat + pattern.throw_on(beat).beats
    }
  }

  prove every it in flights {
    if it.thrown != beat {
      it.thrown + pattern.throw_on(it.thrown).beats != beat + pattern.throw_on(beat).beats
    }
  } by {
    never_collides(pattern, it.thrown, beat)
  }
}

// How many balls land after `beat`, and no later than `last`.
spec fn landing_between(flights: [Flight], beat: Int, last: Int) -> Int {
  flights.count(it => beat < it.thrown + it.beats <= last)
}

spec fn has_landing(flights: [Flight], landing: Int) -> Bool {
  any it in flights { it.thrown + it.beats == landing }
}

proof fn one_to_a_beat(flights: [Flight], beat: Int, last: Int) {
  require land_apart(flights) and beat < last
  claim landing_between(flights, beat, last)
    == landing_between(flights, beat, last - 1) + Int(has_landing(flights, last))

  if flights.size > 0 { one_to_a_beat(flights[..flights.size - 1], beat, last) }
}

// It takes as many balls to fill some landings as there are landings.
proof fn fills(flights: [Flight], wanted: [Flight], beat: Int, last: Int) {
  decreases last - beat
  require land_apart(flights) and land_apart(wanted)
  require every it in wanted {
    if beat < it.thrown + it.beats <= last { has_landing(flights, it.thrown + it.beats) }
  }

  claim landing_between(wanted, beat, last) <= landing_between(flights, beat, last)

  if beat < last {
    fills(flights, wanted, beat, last - 1)

    // The last beat adds one ball to the first count if it's filled,
    one_to_a_beat(flights, beat, last)

    // and at most one to the second.
    one_to_a_beat(wanted, beat, last)
  }
}

proof fn one_is_missing(flights: [Flight], ball: Int, wanted: [Flight], beat: Int) {
  require flights.size == wanted.size and land_apart(flights) and land_apart(wanted)
  require 0 <= ball < flights.size and flights[ball].thrown + flights[ball].beats == beat
  require every it in wanted { it.thrown <= beat < it.thrown + it.beats }
  claim any it in wanted { not has_landing(flights, it.thrown + it.beats) }

  if every it in wanted { has_landing(flights, it.thrown + it.beats) } {
    fills(flights, wanted, beat, beat + max_beats)
  }
}
