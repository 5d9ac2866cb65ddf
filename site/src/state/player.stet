// Keeps the performance moving in time.
import widgets/toasts
import ../rules/performance { Performance }
import ../rules/tune { ticks_in_loop, ticks_per_beat }
import ../sound/speaker { Speaker }
import ../stage/layout { mix }
import ../stage/motion { gravity_for }
import ../stage/scene { Scene }
import ./program

pub var is_playing = not Window.matches_media("(prefers-reduced-motion: reduce)")
pub var has_sound = false
var performance = Performance(program.show.pattern, 0)

// The stage and the score are of one pattern.
tested claim @performance.pattern == program.show.pattern

// A routine has no throw that isn't written.
tested claim program.run is none or @performance.follows(@performance.pattern)

// Just after a cut to the top, the tick after the performance's has come, but has yet to be played.
var is_tick_due = false

// How far it is from `tick` to the next, from 0 up to 1.
var part_of_tick = 0.0
var gravity = gravity_for(program.show.pattern.highest)

pub live tick = @performance.tick + Int(@is_tick_due)

// In beats.
pub live time = (F64(@tick) + @part_of_tick) / F64(ticks_per_beat)

live passage = program.show.passage_on(@tick)

live strike_moods = @performance.flights.map(flight => {
  program.show.passage_on(flight.strike_tick() else @tick).mood
})

pub live scene = Scene {
  mood: @passage.mood,
  numbers: program.show.throws_in(@passage).map(throw => throw.beats),
  lit_flag: program.show.slot_on(@tick) - @passage.start,
  flights: @performance.flights,
  strike_moods: @strike_moods,
  time: @time,
  gravity: @gravity,
}

pub fn toggle_playing() { @is_playing = not @is_playing }

pub fn toggle_sound() {
  if @has_sound { @has_sound = false } else { play_aloud() }
}

pub fn play_aloud() {
  @has_sound = Speaker.wake()
  @is_playing = true
  if not @has_sound { toasts.show("This browser can’t make sound.", kind: :error) }
}

var was_routine_on = false

// While the show goes on, the juggler works her own way into a new pattern. She can't do that if
// she's paused, has the wrong number of balls, or would miss a locked throw. She always cuts to a
// routine and back from one, so that it has no throw that isn't written.
task join_pattern {
  restart on program.show.pattern, program.run

  pattern = program.show.pattern
  is_routine_on = program.run is not none
  is_to_or_from_routine = is_routine_on or @was_routine_on
  @was_routine_on = is_routine_on
  if is_to_or_from_routine {
    rewind(:at_once)
  } else if @performance.can_work_into(pattern) and (@is_playing or @performance.follows(pattern)) {
    @performance.work_into(pattern)
  } else {
    cut_to(@performance.tick)
  }
}

// A lead-in lasts one tick.
pub type Start = at_once | after_lead_in

// The performance goes to the tick before the top, so that its first note is still to come.
pub fn rewind(start: Start) {
  cut_to(ticks_in_loop(program.show.pattern) - 1)
  @is_tick_due = start == :at_once
  @part_of_tick = 0.0
}

fn cut_to(tick: Int) {
  @performance = Performance(program.show.pattern, tick)
  @gravity = gravity_for(program.show.pattern.highest)
}

// A hidden tab gets no frames. The show waits for it, and doesn't rush to catch up.
const longest_frame_seconds = 0.1

// How long the show has run by its own time, which falls behind the clock when it waits.
pub var seconds_played = 0.0

task perform {
  run while @is_playing

  var last_frame = await Window.next_frame() / 1000.0
  loop {
    now = await Window.next_frame() / 1000.0
    advance(min(now - last_frame, longest_frame_seconds), now)
    last_frame = now
  }
}

fn advance(seconds: F64, now: F64) {
  @seconds_played += seconds
  @gravity = mix(@gravity, gravity_for(program.show.pattern.highest), seconds * 2.0)
  var ticks_due = F64(Int(@is_tick_due)) + @part_of_tick + seconds / tick_seconds()
  while ticks_due >= 1.0 {
    (overshoot, ended_tick) = (ticks_due - 1.0, tick_seconds())
    play_tick(now - overshoot * ended_tick)

    // The new tick may be the first of another tempo.
    ticks_due = overshoot * (ended_tick / tick_seconds())
  }

  @is_tick_due = false
  @part_of_tick = ticks_due
}

fn tick_seconds() -> F64 {
  program.show.passage_on(@performance.tick).tempo.tick_seconds()
}

// `moment` is when the tick fell, in seconds on the clock of the frames.
pub fn play_tick(moment: F64) {
  // A note sounds only when a ball hits a key. It's that key's note, in the mood that's in force as
  // it strikes.
  claim before Speaker.play(_, key, beats, _) {
    last Performance.step returned some(ball) and ball.key == key and ball.beats == beats
  }

  claim before Speaker.play(mood, _, _, at) {
    mood == (old program.show).passage_on(old @performance.tick + 1).mood and identical(at, moment)
  }

  // Each strike sounds exactly once, unless the page is muted, and then none does.
  claim Performance.step.calls.size == 1
  claim Speaker.play.calls.size == Int(old @has_sound and Performance.step returned some(_))

  (mood, is_aloud) = (program.show.passage_on(@performance.tick + 1).mood, @has_sound)
  struck = @performance.step() else return
  if is_aloud { Speaker.play(mood, struck.key, struck.beats, moment) }
}
