import random
import test_tabs { BrowserTab, becomes_true, css, open_tab, wait }
import ./helpers {
  DarkProjector, QuietSpeaker, click_all, heard, open_performing, piece_in, shelf_names,
}
import ./rules/piece { Tempo }
import ./rules/show { Show }
import ./rules/tune { notes }
import ./sound/speaker { Speaker }
import ./stage/camera { Camera }
import ./stage/projector { Projector }

with test_tabs, Camera = EmptyCamera {}, Projector = DarkProjector {}, Speaker = QuietSpeaker {}

data EmptyCamera {}

EmptyCamera is Camera {
  fn start(self) -> Bool { true }
  fn save(self, _name: Str) -> Camera.save { :saved }
  fn discard(self) {}
}

fn open_slowly() -> BrowserTab {
  tab = open_tab("/")
  tab.set_frame_rate(10)
  tab
}

fn saved_names() -> List<Text> { Camera.save.calls.map(call => call.args.name) }

test "a video has whole loops from the top, with sound, even if the show was paused and silent" {
  tab = open_slowly()
  wait(1s)
  tab.click("Pause")
  tab.click("Record a video")

  // A tick and three loops take 10.95 seconds, and this is 36 ticks of those 73.
  wait(5500ms)
  expect tab.attribute(css("progress"), "value") == "49" and saved_names().is_empty()
  wait(5500ms)
  expect saved_names() == ["jugglers-piano-753163353453-sunny"] and not tab.is_visible("Recording")
  expect heard()[..33].join(" ") + " " == "C5 E5 G4 A5 F5 C5 A4 D4 G4 B4 D5 ".repeat(3)
}

test "a loop that's started elsewhere is filmed from its new start" {
  tab = open_slowly()
  click_all(tab, ["Beat 5: 6", "Start here", "Record a video"])
  wait(11s)
  expect saved_names() == ["jugglers-piano-633534537531-sunny"]
  expect heard()[..33].join(" ") + " " == "A5 F5 C5 A4 D4 G4 B4 D5 C5 E5 G4 ".repeat(3)
}

// Between them, these have a note on every tick of a loop.
const turned_patterns = ["7531.efgh", "1753.hefg", "3175.ghef", "5317.fghe"]

test "every note of every loop has time to be heard before the filming stops" {
  set_time_limit(120s)
  (pattern, tempo) = (each(turned_patterns), each(Tempo.all))
  tab = open_tab("/?piece=sunny.{tempo.name}.7.{pattern}")
  tab.set_frame_rate(10)
  tab.click("Record a video")

  // A note that's asked for in the last frame starts too late to be recorded.
  var recorded = List<Text>()
  while saved_names().is_empty() {
    recorded = heard()
    wait(100ms)
  }

  piece = piece_in(tab)
  tune = notes(piece.pattern).map(note => piece.mood.note_name(note.key))
  expect recorded
    == List.filled(Show.of_piece(piece).rounds_in_recording(), tune).flat_map(it => it)
}

test "asking twice makes one video" {
  tab = open_slowly()
  for _ in 0..2 {
    tab.click("Record a video")
    wait(6s)
  }

  expect Camera.start.calls.size == 1 and saved_names().size == 1
}

test "a video that's interrupted isn't saved, and the page says so" {
  tab = open_slowly()
  tab.click("Record a video")
  wait(1s)
  step = each("Regrow", "Wild", "Pause", "Mute", "another tab")
  if step == "another tab" {
    tab.hide()
    tab.show()
  } else {
    tab.click(step)
  }

  expect tab.is_visible("The show was interrupted, so the video wasn’t saved.")
  expect not tab.is_visible("Recording") and Camera.discard.calls.size == 1
  expect saved_names().is_empty()
}

test "a video can be canceled, and another one made" {
  tab = open_slowly()
  tab.click("Record a video")
  wait(5s)
  expect tab.is_visible("Recording")
  tab.click("Cancel")
  tab.click("Record a video")
  wait(8s)
  expect saved_names().is_empty() and Camera.discard.calls.size == 1
  wait(4s)
  expect saved_names().size == 1
}

test "the page says if the browser can't record, or loses the film" {
  tab = open_slowly()
  Camera.start.answer_next(false)
  tab.click("Record a video")
  expect tab.is_visible("This browser can’t record video. The sound and a link still work.")
  Camera.save.answer_next(:empty)
  tab.click("Record a video")
  wait(12s)
  expect tab.is_visible("The video couldn’t be saved. Please try again.")
}

test "a routine's video has whole rounds from its top" {
  tab = open_performing("A1 D1")
  wait(1s)
  first = heard().size
  tab.click("Record a video")

  // A tick of the closing bridge and two rounds take 8.6 seconds.
  wait(8500ms)
  expect heard()[first..].join(" ") + " " == "G5 C5 E5 C5 G5 F4 E♭5 E♭4 E♭5 ".repeat(2)
  expect saved_names().is_empty()
  wait(300ms)
  expect saved_names() == ["jugglers-piano-routine"]
}

test "changing, restarting or leaving the routine cancels its video" {
  tab = open_performing("A1 D1")
  tab.click("Record a video")
  wait(1s)
  step = each("2 loops of act 2", "Perform the routine", "Back to my piece", "Regrow", "Pause")
  tab.click(step)
  expect tab.is_visible("The show was interrupted, so the video wasn’t saved.")
  expect Camera.discard.calls.size == 1 and saved_names().is_empty()
}

test "her piece's video goes on while the routine is changed, but not once that's performed" {
  tab = open_performing("A1")
  click_all(tab, ["Perform A", "Record a video", "2 loops of act 1", "1 loop of act 1"])
  expect tab.is_visible("Recording")

  // This routine is just her piece, but the cut would be in the film.
  tab.click("Perform the routine")
  expect not tab.is_visible("Recording") and Camera.discard.calls.size == 1
}

test "Sound is dimmed until the filming is finished, canceled or interrupted" {
  tab = open_slowly()
  expect tab.is_enabled("Download the sound")
  tab.click("Record a video")
  expect tab.is_disabled("Download the sound")
  wait(10s)
  expect tab.is_disabled("Download the sound")
  if each(none, some("Cancel"), some("Pause")) is some(step) { tab.click(step) } else { wait(2s) }
  expect tab.is_enabled("Download the sound")
}

test "copying and keeping don't interrupt a video" {
  tab = open_tab("/?routine=1.QQ.sunny.lively.5.3333.hjhl")
  tab.set_frame_rate(10)
  tab.click("Record a video")
  expect tab.is_disabled("Download the sound")
  tab.click("Copy the pattern")
  expect tab.copied() == "3333"
  click_all(tab, ["Copy a link", "Keep this piece"])
  expect tab.is_visible("Recording")
  wait(9s)
  expect saved_names() == ["jugglers-piano-routine"] and tab.is_enabled("Download the sound")
  expect shelf_names(tab) == ["Sunny no. 1"]
}

const stumble_warning = "The video was saved, but the show stumbled in it. You can try again."

test "a video that stumbles is saved, with a warning that stays up until she closes it" {
  tab = open_slowly()
  tab.click("Record a video")
  wait(5s)
  tab.set_frame_rate(1)
  wait(1s)
  tab.set_frame_rate(10)
  wait(8s)
  tab.click("Pause")
  wait(10m)
  expect saved_names().size == 1 and tab.is_visible(stumble_warning)
  tab.click("Dismiss")
  wait(1s)
  expect not tab.is_visible(stumble_warning)

  // The next try is judged by itself.
  tab.click("Record a video")
  wait(12s)
  expect saved_names().size == 2 and not tab.is_visible(stumble_warning)
}

// How much longer than it should the opening piece's video has taken, from its first note to the
// last of its third loop. Those are 70 ticks apart.
fn seconds_late() -> F64 {
  moments = Speaker.play.calls.map(call => call.args.struck_at)
  moments[32] - moments[0] - 70.0 * 0.15
}

test "however the frames come, there's a warning just if the notes fall a quarter second behind" {
  set_time_limit(120s)
  var rng = random.new(each(0..16))
  tab = open_slowly()

  // What the show lost before the filming isn't in the video.
  tab.set_frame_rate(1)
  wait(2s)
  tab.set_frame_rate(10)
  wait(1s)
  tab.click("Record a video")
  for _ in 0..1 + rng.below(4) {
    wait(1s)
    rate = [3, 6, 7, 9, 20][rng.below(5)]
    tab.set_frame_rate(rate)
    wait(1s * (1 + rng.below(3)) / rate)
    tab.set_frame_rate(10)
  }

  expect becomes_true(15s, () => saved_names().size == 1)
  expect tab.is_visible(stumble_warning) == (seconds_late() > 0.25)
}
