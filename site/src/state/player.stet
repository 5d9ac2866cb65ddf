// Keeps the performance moving in time.
import ../rules/performance { Performance }
import ../rules/tune { ticks_per_beat }
import ../stage/layout { mix }
import ../stage/motion { gravity_for }
import ../stage/scene { Scene }
import ./studio

pub var is_playing = not Window.matches_media("(prefers-reduced-motion: reduce)")
var performance = Performance(studio.pattern, 0)

// How far it is from the performance's tick to the next, from 0 to 1.
var part_of_tick = 0.0
var gravity = gravity_for(studio.pattern.highest)

// In beats.
pub live time = (F64(@performance.tick) + @part_of_tick) / F64(ticks_per_beat)

pub live scene = Scene {
  piece: studio.piece,
  flights: @performance.flights,
  time: @time,
  gravity: @gravity,
}

pub fn toggle_playing() { @is_playing = not @is_playing }

// A hidden tab gets no frames. The show waits for it, and doesn't rush to catch up.
const longest_frame_seconds = 0.1

task perform {
  run while @is_playing

  var last_frame = await Window.next_frame()
  loop {
    now = await Window.next_frame()
    advance(min((now - last_frame) / 1000.0, longest_frame_seconds))
    last_frame = now
  }
}

fn advance(seconds: F64) {
  @gravity = mix(@gravity, gravity_for(studio.pattern.highest), seconds * 2.0)
  @part_of_tick += seconds / studio.piece.tempo.tick_seconds()
  while @part_of_tick >= 1.0 {
    @part_of_tick -= 1.0
    _ = @performance.step(studio.pattern)
  }
}
