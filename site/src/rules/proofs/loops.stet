// Why a pattern's loop leaves the balls due as it found them.
part of due

spec fn is_due(due: u16, beat: Beats) -> Bool { (due >> beat) & 1 == 1 }

spec fn with_ball(due: u16, beat: Beats) -> u16 { due | (1 << beat) }

proof fn adds_a_ball(due: u16, beat: Beats) {
  claim is_due(due, beat) or with_ball(due, beat).count_ones() == due.count_ones() + 1
  claim if due < due_limit and beat < max_beats { with_ball(due, beat) < due_limit }
  claim with_ball(due, beat) >> 1
    == if beat == 0 { due >> 1 } else { with_ball(due >> 1, beat - 1) }
}

// When the throws on the beats `from..to` are due, counted from `now`.
spec fn due_from(pattern: Pattern, from: Int, to: Int, now: Int) -> u16 {
  decreases to - from

  if to <= from { return 0 }
  earlier = due_from(pattern, from, to - 1, now)
  wait = landing_of(pattern, to - 1) - now
  if 0 <= wait <= max_beats { with_ball(earlier, wait) } else { earlier }
}

spec fn due_on(pattern: Pattern, now: Int) -> u16 { due_from(pattern, now - max_beats, now, now) }

// A later throw's landing is free.
proof fn landing_is_free(pattern: Pattern, from: Int, to: Int, now: Int, later: Int) {
  decreases to - from
  require to <= later and 0 <= landing_of(pattern, later) - now <= max_beats
  claim not is_due(due_from(pattern, from, to, now), landing_of(pattern, later) - now)

  if from < to {
    landing_is_free(pattern, from, to - 1, now, later)
    lands_apart(pattern, to - 1, later)
  }
}

proof fn counts_balls(pattern: Pattern, from: Int, to: Int, now: Int) {
  decreases to - from
  require to <= now
  claim due_from(pattern, from, to, now) < due_limit
  claim due_from(pattern, from, to, now).count_ones() == landing_after(pattern, from, to, now - 1)

  if from < to {
    counts_balls(pattern, from, to - 1, now)
    wait = landing_of(pattern, to - 1) - now
    if wait >= 0 {
      landing_is_free(pattern, from, to - 1, now, to - 1)
      adds_a_ball(due_from(pattern, from, to - 1, now), wait)
    }
  }
}

// A throw that has come down counts for nothing.
proof fn forgets_landed(pattern: Pattern, from: Int, to: Int, now: Int) {
  decreases to - from
  require from + max_beats < now
  claim due_from(pattern, from, to, now) == due_from(pattern, from + 1, to, now)

  if from < to { forgets_landed(pattern, from, to - 1, now) }
}

proof fn has_every_ball(pattern: Pattern, now: Int) {
  claim due_on(pattern, now) < due_limit and due_on(pattern, now).count_ones() == pattern.balls

  counts_balls(pattern, now - 1 - max_beats, now, now)
  average_is_ball_count(pattern, now - 1)
}

proof fn one_beat_nearer(pattern: Pattern, from: Int, to: Int, now: Int) {
  decreases to - from
  require to <= now + 1
  claim due_from(pattern, from, to, now + 1) == due_from(pattern, from, to, now) >> 1

  if from < to {
    one_beat_nearer(pattern, from, to - 1, now)
    wait = landing_of(pattern, to - 1) - now
    if wait >= 0 { adds_a_ball(due_from(pattern, from, to - 1, now), wait) }
  }
}

// If a throw were made from an empty hand, there would be one ball more.
proof fn takes_a_ball(due: Due, beats: Beats) {
  require not is_due(due, beats) and (with_ball(due, beats) >> 1).count_ones() == due.count_ones()
  claim after_throw(due, beats) is some(next) and next == with_ball(due, beats) >> 1
}

proof fn loop_is_juggled(pattern: Pattern, beats: Int) {
  decreases beats
  require 0 <= beats <= pattern.throws.size and due_on(pattern, 0) < due_limit
  claim juggle(due_on(pattern, 0), heights_of(pattern.throws)[..beats]) is some(due)
    and due == due_on(pattern, beats)

  if beats > 0 {
    now = beats - 1
    loop_is_juggled(pattern, now)
    has_every_ball(pattern, now)
    has_every_ball(pattern, beats)
    prove landing_of(pattern, now) == now + pattern.throws[now].beats
    landing_is_free(pattern, now - max_beats, now, now, now)
    one_beat_nearer(pattern, now - max_beats, beats, now)
    forgets_landed(pattern, now - max_beats, beats, beats)
    takes_a_ball(due_on(pattern, now), pattern.throws[now].beats)
  }
}

proof fn due_repeats(pattern: Pattern, from: Int, to: Int, now: Int) {
  decreases to - from

  spec length = pattern.throws.size
  claim due_from(pattern, from + length, to + length, now + length)
    == due_from(pattern, from, to, now)

  if from < to { due_repeats(pattern, from, to - 1, now) }
}
