// Makes a video of the piece or the routine, by performing it from the top in front of the camera.
import widgets/toasts
import ../rules/show { Show }
import ../rules/tune { ticks_in_loop }
import ../stage/camera { Camera }
import ./player
import ./program { Run }

// What's being filmed, and the ticks between which that's done.
data Shot { show: Show, run: Run?, first_tick: Int, last_tick: Int }

var shot: Shot? = none

// The recorder runs on while the show waits. Past this much in all, the video has stumbled.
const most_seconds_behind = 0.25

pub live is_on = @shot is not none

pub live percent_done =
  @shot.map(it => 100 * (player.tick - it.first_tick) / (it.last_tick - it.first_tick))

live is_over = @shot is some(it) and player.tick >= it.last_tick

// A film that went on through any of these wouldn't show what it's named for.
live is_spoiled = @shot is some(it)
  and (it.show != program.show
    or it.run != program.run
    or not player.is_playing
    or not player.has_sound)

pub action film() {
  skip if running

  player.play_aloud()
  if not player.has_sound { return }
  player.rewind(:after_lead_in)
  await next_draw()
  if not Camera.start() {
    toasts.show("This browser can’t record video. The sound and a link still work.", kind: :error)
    return
  }

  // The show was rewound to a tick before its first round, and the last is filmed to its end.
  (show, name) = (program.show, program.file_name)
  ticks = 1 + show.rounds_in_recording() * ticks_in_loop(show.pattern)
  @shot = Shot { show, run: program.run, first_tick: player.tick, last_tick: player.tick + ticks }
  seconds_behind = await watch_show()
  if @is_spoiled { return interrupt() }
  @shot = none
  if await Camera.save(name) is not :saved {
    toasts.show("The video couldn’t be saved. Please try again.", kind: :error)
  } else if seconds_behind > most_seconds_behind {
    toasts.show(
      "The video was saved, but the show stumbled in it. You can try again.",
      kind: :warning,
      duration: 0s,
    )
  }
}

// Waits until the filming is over or spoiled, and gives the seconds by which the show fell behind.
fn watch_show() -> F64 {
  start = Clock.monotonic()
  var lag = -player.seconds_played

  // The first frames may bring the show time from before the filming, which mustn't hide a stumble.
  var least_lag = lag
  while not (@is_over or @is_spoiled) {
    played = player.seconds_played
    await until player.seconds_played > played or @is_spoiled
    lag = (Clock.monotonic() - start).float_seconds() - player.seconds_played
    least_lag = min(least_lag, lag)
  }

  lag - least_lag
}

pub fn cancel() {
  Camera.discard()
  @shot = none
  film.stop()
}

fn interrupt() {
  toasts.show("The show was interrupted, so the video wasn’t saved.", kind: :warning)
  cancel()
}

// A hidden tab gets no frames, so its film would have a frozen stretch.
task watch_tab {
  run while @is_on

  while Window.is_visible() { await Window.wait_for(["visibilitychange"]) }
  interrupt()
}
