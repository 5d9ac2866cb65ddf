// Keeps the performance moving in time.
import widgets/toasts
import ../rules/performance { Performance }
import ../rules/piece { Piece }
import ../rules/tune { ticks_in_loop, ticks_per_beat }
import ../sound/speaker { Speaker }
import ../stage/layout { mix }
import ../stage/motion { gravity_for }
import ../stage/scene { Scene }
import ./studio

pub var is_playing = not Window.matches_media("(prefers-reduced-motion: reduce)")
pub var has_sound = false
var performance = Performance(studio.pattern, 0)

// The stage and the score are of one pattern.
tested claim @performance.pattern == studio.pattern

// How far it is from the performance's tick to the next, from 0 to 1.
var part_of_tick = 0.0
var gravity = gravity_for(studio.pattern.highest)

pub live tick = @performance.tick

// In beats.
pub live time = (F64(@performance.tick) + @part_of_tick) / F64(ticks_per_beat)

pub live scene = Scene {
  mood: studio.piece.mood,
  numbers: studio.pattern.throws.map(throw => throw.beats),
  flights: @performance.flights,
  time: @time,
  gravity: @gravity,
}

pub fn toggle_playing() { @is_playing = not @is_playing }

pub fn toggle_sound() {
  if @has_sound { @has_sound = false } else { play_aloud() }
}

pub fn play_aloud() {
  @has_sound = Speaker.wake()
  @is_playing = true
  if not @has_sound { toasts.show("This browser can’t make sound.", kind: :error) }
}

// While the show goes on, the juggler works her own way into a new pattern. She can't do that if
// she's paused, has the wrong number of balls, or would miss a locked throw.
task join_pattern {
  restart on studio.pattern

  pattern = studio.pattern
  if @performance.can_work_into(pattern) and (@is_playing or @performance.follows(pattern)) {
    @performance.work_into(pattern)
  } else {
    cut_to(@performance.tick)
  }
}

// Goes to just before the start of the loop, so that its first note is still to come.
pub fn rewind() {
  cut_to(ticks_in_loop(studio.pattern) - 1)
  @part_of_tick = 0.0
}

fn cut_to(tick: Int) {
  @performance = Performance(studio.pattern, tick)
  @gravity = gravity_for(studio.pattern.highest)
}

// A hidden tab gets no frames. The show waits for it, and doesn't rush to catch up.
const longest_frame_seconds = 0.1

task perform {
  run while @is_playing

  var last_frame = await Window.next_frame() / 1000.0
  loop {
    now = await Window.next_frame() / 1000.0
    advance(min(now - last_frame, longest_frame_seconds), now)
    last_frame = now
  }
}

fn advance(seconds: F64, now: F64) {
  Piece { pattern, tempo, .. } = studio.piece
  @gravity = mix(@gravity, gravity_for(pattern.highest), seconds * 2.0)
  @part_of_tick += seconds / tempo.tick_seconds()
  while @part_of_tick >= 1.0 {
    @part_of_tick -= 1.0
    play_tick(now - @part_of_tick * tempo.tick_seconds())
  }
}

// `moment` is when the tick fell, in seconds on the clock of the frames.
pub fn play_tick(moment: F64) {
  // A note sounds only when a ball hits a key. It's that key's note, in the piece's mood.
  claim before Speaker.play(_, key, beats, _) {
    last Performance.step returned some(ball) and ball.key == key and ball.beats == beats
  }

  claim before Speaker.play(mood, _, _, at) {
    mood == old studio.piece.mood and identical(at, moment)
  }

  // Each strike sounds exactly once, unless the page is muted, and then none does.
  claim Performance.step.calls.size == 1
  claim Speaker.play.calls.size == Int(old @has_sound and Performance.step returned some(_))

  (mood, is_aloud) = (studio.piece.mood, @has_sound)
  struck = @performance.step() else return
  if is_aloud { Speaker.play(mood, struck.key, struck.beats, moment) }
}
