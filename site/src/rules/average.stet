// Why the throws' average is the number of balls that someone watching would count. It's all proof,
// and none of it runs.
import ./keyboard { max_beats }
import ./pattern { Pattern }

// The beat on which the throw that's made on `beat` comes down.
pub spec fn landing_of(pattern: Pattern, beat: Int) -> Int {
  claim beat <= result <= beat + max_beats

  beat + pattern.throws[beat.floor_mod(pattern.throws.size)].beats
}

// How many of the throws on the beats `from..to` come down after `beat`.
pub spec fn landing_after(pattern: Pattern, from: Int, to: Int, beat: Int) -> Int {
  decreases to - from

  if to <= from { return 0 }
  landing_after(pattern, from, to - 1, beat) + Int(landing_of(pattern, to - 1) > beat)
}

// How many balls are in play, just after the throw on `beat`.
pub spec fn balls_on(pattern: Pattern, beat: Int) -> Int {
  landing_after(pattern, beat - max_beats, beat + 1, beat)
}

// The count of balls can't fall, since only one lands at a time, and it can't rise, since the loop
// repeats. Each beat takes that many off the time that the balls have left in the air, and its
// throw adds its own height. Over a loop those have to balance.
pub proof fn average_is_ball_count(pattern: Pattern, beat: Int) {
  claim balls_on(pattern, beat) == pattern.balls

  length = pattern.throws.size
  count_is_steady(pattern, beat)
  time_left_after(pattern, length)
  repeats(pattern, -1 - max_beats, 0, -1)
}

// No run of throws leaves more balls in the air than there are.
pub proof fn never_more_balls(pattern: Pattern, from: Int, beat: Int) {
  decreases (beat - max_beats - from).abs()
  claim landing_after(pattern, from, beat + 1, beat) <= pattern.balls

  if from < beat - max_beats {
    // A throw this early has come down.
    forgets(pattern, from, beat + 1, beat)
    never_more_balls(pattern, from + 1, beat)
  } else if from > beat - max_beats {
    // Counting one more throw can't give fewer balls.
    starts_earlier(pattern, from, beat + 1, beat)
    never_more_balls(pattern, from - 1, beat)
  } else {
    average_is_ball_count(pattern, beat)
  }
}

proof fn starts_earlier(pattern: Pattern, from: Int, to: Int, beat: Int) {
  decreases to - from
  claim landing_after(pattern, from, to, beat) <= landing_after(pattern, from - 1, to, beat)

  if from < to { starts_earlier(pattern, from, to - 1, beat) }
}

// How many beats the throws on the beats `from..to` still have to fly after `beat`, in all.
spec fn time_left(pattern: Pattern, from: Int, to: Int, beat: Int) -> Int {
  decreases to - from

  if to <= from { return 0 }
  time_left(pattern, from, to - 1, beat) + max(landing_of(pattern, to - 1) - beat, 0)
}

proof fn repeats(pattern: Pattern, from: Int, to: Int, beat: Int) {
  decreases to - from

  spec length = pattern.throws.size
  claim landing_after(pattern, from + length, to + length, beat + length)
    == landing_after(pattern, from, to, beat)
  claim time_left(pattern, from + length, to + length, beat + length)
    == time_left(pattern, from, to, beat)

  if from < to { repeats(pattern, from, to - 1, beat) }
}

// A throw that has come down counts for nothing.
proof fn forgets(pattern: Pattern, from: Int, to: Int, beat: Int) {
  decreases to - from
  require from + max_beats <= beat
  claim landing_after(pattern, from, to, beat) == landing_after(pattern, from + 1, to, beat)
  claim time_left(pattern, from, to, beat) == time_left(pattern, from + 1, to, beat)

  if from < to { forgets(pattern, from, to - 1, beat) }
}

// This is `never_collides` for beats of any size, which the proofs that count landings go over.
// That one is about code that runs, so it holds only of beats that fit in an Int.
pub proof fn lands_apart(pattern: Pattern, a: Int, b: Int) {
  require a != b
  claim landing_of(pattern, a) != landing_of(pattern, b)
}

proof fn one_beat_on(pattern: Pattern, from: Int, to: Int, beat: Int) {
  decreases to - from

  spec is_caught = any thrown in from..to { landing_of(pattern, thrown) == beat + 1 }
  claim landing_after(pattern, from, to, beat + 1)
    == landing_after(pattern, from, to, beat) - Int(is_caught)
  claim time_left(pattern, from, to, beat + 1)
    == time_left(pattern, from, to, beat) - landing_after(pattern, from, to, beat)

  if from < to {
    one_beat_on(pattern, from, to - 1, beat)
    prove every thrown in from..to - 1 {
      landing_of(pattern, thrown) != landing_of(pattern, to - 1)
    } by {
      lands_apart(pattern, thrown, to - 1)
    }
  }
}

proof fn count_never_falls(pattern: Pattern, earlier: Int, later: Int) {
  decreases later - earlier
  require earlier <= later
  claim balls_on(pattern, earlier) <= balls_on(pattern, later)

  if earlier < later {
    count_never_falls(pattern, earlier, later - 1)
    one_beat_on(pattern, later - 1 - max_beats, later + 1, later - 1)

    // The throw that drops out of the count had come down.
    forgets(pattern, later - 1 - max_beats, later + 1, later)
  }
}

proof fn count_stays(pattern: Pattern, beat: Int) {
  claim balls_on(pattern, beat + 1) == balls_on(pattern, beat)

  count_never_falls(pattern, beat, beat + 1)
  count_never_falls(pattern, beat + 1, beat + pattern.throws.size)
  repeats(pattern, beat - max_beats, beat + 1, beat)
}

proof fn count_is_steady(pattern: Pattern, beat: Int) {
  decreases beat.abs()
  claim balls_on(pattern, beat) == balls_on(pattern, 0)

  if beat > 0 {
    count_is_steady(pattern, beat - 1)
    count_stays(pattern, beat - 1)
  } else if beat < 0 {
    count_is_steady(pattern, beat + 1)

    // The same holds before the show began.
    count_stays(pattern, beat)
  }
}

proof fn time_left_after(pattern: Pattern, beats: Int) {
  decreases beats
  require 0 <= beats <= pattern.throws.size
  claim time_left(pattern, beats - 1 - max_beats, beats, beats - 1)
    == time_left(pattern, -1 - max_beats, 0, -1)
      + pattern.throws[..beats].sum(throw => throw.beats)
      - beats * balls_on(pattern, 0)

  if beats > 0 {
    beat = beats - 2
    time_left_after(pattern, beats - 1)
    count_is_steady(pattern, beat)
    one_beat_on(pattern, beat - max_beats, beat + 1, beat)
    forgets(pattern, beat - max_beats, beat + 1, beat + 1)
  }
}
