import test_tabs { open_tab, wait }
import ./helpers { DarkProjector, QuietSpeaker, heard, last_scene }
import ./sound/speaker { Speaker }
import ./stage/layout { ball_radius, piano_key }
import ./stage/projector { Projector }

with test_tabs, Projector = DarkProjector {}

test "the page is silent until it's asked, and then plays the tune in time"
    with Speaker = QuietSpeaker {} {
  tab = open_tab("/")
  tab.set_frame_rate(12)
  wait(700ms)
  expect heard().is_empty()
  tab.click("Hear the tune")
  wait(3600ms)
  expect heard().join(" ") == "G4 A5 F5 C5 A4 D4 G4 B4 D5 C5 E5"
  expect Speaker.play.calls.map(call => "{call.args.beats}").join("") == "35733635435"

  // A tick lasts 0.15 seconds, and the frames don't fall on the ticks.
  moments = Speaker.play.calls.map(call => call.args.struck_at)
  expect moments.map(moment => ((moment - moments[0]) / 0.15).to_fixed(2)).join(" ")
    == "0.00 2.00 3.00 6.00 8.00 10.00 12.00 14.00 16.00 18.00 20.00"
}

test "nothing sounds while the show is paused, muted or hidden" with Speaker = QuietSpeaker {} {
  tab = open_tab("/")
  tab.set_frame_rate(12)
  tab.click("Hear the tune")
  wait(600ms)
  expect heard() == ["E5"]
  match each(0..3) {
    0 => tab.click("Pause")
    1 => tab.click("Mute")
    else => tab.hide()
  }

  wait(2s)
  expect heard() == ["E5"]
}

test "the browser's own speaker takes the notes" {
  tab = open_tab("/")
  tab.set_frame_rate(12)
  tab.click("Pause")
  tab.click("Hear the tune")
  wait(2s)
  expect tab.is_visible("Mute") and tab.is_visible("Pause")
}

test "a note is played in the frame in which its ball is seen to strike"
    with Speaker = QuietSpeaker {} {
  tab = open_tab("/")
  tab.click("Hear the tune")
  for count in 1..=11 {
    // Notes are at least a tick apart, so only the end of each gap is watched frame by frame.
    wait(120ms)
    while Speaker.play.calls.size < count { wait(16ms) }
    (scene, key) = (last_scene(), Speaker.play.calls[count - 1].args.key)
    target = piano_key(:sunny, key).target()
    expect scene.flights.any(flight => {
      ball = scene.ball(flight)
      (ball.x - target.x).hypot(ball.y + ball_radius - target.y) < 2.0 * ball_radius
    })
  }
}

test "a browser with no sound says so" with Speaker = QuietSpeaker {} {
  tab = open_tab("/")
  Speaker.wake.answer_next(false)
  tab.click("Hear the tune")
  expect tab.is_visible("This browser can’t make sound.") and tab.is_visible("Hear the tune")
}
