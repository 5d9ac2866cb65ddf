// Performing the routine, and coming back from it.
import test_tabs { BrowserTab, css, open_tab, wait }
import ./helpers {
  DarkProjector, QuietSpeaker, add_acts, click_all, expect_one_piece_shown, heard, last_scene,
  marked_slot, move_act, open_performing, open_with_shelf, performed, piece_in, shown_numbers,
}
import ./rules/piece { opening }
import ./sound/speaker { Speaker }
import ./stage/layout { ball_radius, piano_key }
import ./stage/projector { Projector }

with test_tabs, Projector = DarkProjector {}, Speaker = QuietSpeaker {}

// Each note, and its time after the first.
fn timed_notes() -> List<Text> {
  moments = Speaker.play.calls.map(call => call.args.struck_at)
  List.filled_by(moments.size, at => "{heard()[at]} {(moments[at] - moments[0]).to_fixed(3)}")
}

test "each act has its own tempo and mood, round after round, from the very first note" {
  tab = open_performing("A1 D1")
  wait(8350ms)
  expect timed_notes().join(", ")
    == "G5 0.000, C5 0.300, E5 0.600, C5 0.900, G5 1.200, F4 1.500, E♭5 2.200, E♭4 3.000, "
      + "E♭5 3.800, G5 4.200, C5 4.500, E5 4.800, C5 5.100, G5 5.400, F4 5.700, E♭5 6.400, "
      + "E♭4 7.200, E♭5 8.000"
}

test "a bridge's bounce with no key to borrow is heard as C5" {
  tab = open_performing("A1 E1")
  wait(3550ms)
  expect heard().join(" ") == "G5 C5 E5 C5 G5 C5 A4 F5 A4"
}

test "the written routine takes the score's place, and it and the flags follow each throw" {
  tab = open_performing("A1 D1")
  expect performed(tab) == "3333 34 5151 23" and tab.count(css(".score, .inspector")) == 0
  expect tab.texts(css(".playbill strong")) == ["A", "D"] and tab.is_focused("Written routine")
  expect tab.texts(css(".playbill .bridge")) == ["Bridge 34", "Bridge 23"]
  expect tab.texts(css(".caption p")) == ["12 beats · 4.2 seconds"]
  expect tab.name_of(css("canvas")) == "A juggler bounces 3 balls off a floor keyboard"

  // Each look is well inside its beat.
  wait(250ms)
  var seen = List<Text>()
  for beat in 0..14 {
    scene = last_scene()
    expect marked_slot(tab) == beat % 12
    seen.push("{shown_numbers()}/{scene.lit_flag} {scene.mood.name}")
    wait(if beat % 12 < 6 { 300ms } else { 400ms })
  }

  expect seen == [
    "3333/0 sunny", "3333/1 sunny", "3333/2 sunny", "3333/3 sunny", "34/0 sunny", "34/1 sunny",
    "5151/0 wistful", "5151/1 wistful", "5151/2 wistful", "5151/3 wistful", "23/0 wistful",
    "23/1 wistful", "3333/0 sunny", "3333/1 sunny",
  ]
}

test "no ball jumps as the mood changes, and each is on the key that sounds" {
  set_time_limit(120s)
  tab = open_performing("A1 D1")
  tab.set_frame_rate(100)
  wait(4500ms)
  scenes = Projector.show.calls.map(call => call.args.scene).filter(it => it.flights.size == 3)
  var struck = List<Text>()
  for at, scene in scenes[1..] {
    before = scenes[at]
    for ball, flight in scene.flights {
      if before.flights[ball] != flight { continue }
      (was, now) = (before.ball(flight), scene.ball(flight, beats_ago: scene.time - before.time))
      expect (now.x - was.x).hypot(now.y - was.y) < 0.001
    }

    for echo in scene.echoes() {
      if echo.age > 0.05 or before.echoes().any(it => it.ball == echo.ball) { continue }
      (center, key) = (scene.ball(scene.flights[echo.ball]), piano_key(echo.mood, echo.key))
      expect (center.x - key.target().x).hypot(center.y + ball_radius - key.target().y) < 12.0
      struck.push(echo.mood.note_name(echo.key))
    }
  }

  // The first ball was already on its key at the cut.
  expect struck == heard()[1..] and struck.size >= 9
}

fn is_at_top(tab: BrowserTab) -> Bool {
  marked_slot(tab) == 0 and last_scene().lit_flag == 0 and last_scene().time.floor_mod(1.0) == 0.0
}

test "any change to the routine restarts it, even from another tab or while it's paused" {
  tab = open_performing("A2 C1 A2")
  wait(1s)
  if each(false, true) { tab.click("Pause") }
  expect not is_at_top(tab)
  (step, outcome) = each(
    ("Perform the routine", "3333 3333 5313 3333 3333"),
    ("2 loops of act 2", "3333 3333 5313 5313 3333 3333"),
    ("Remove act 1, A", "5313 3333 3333"),
    ("Add to routine: C", "3333 3333 5313 3333 3333 5313 5313"),
  )
  [tab, open_tab("/")][if step.contains("Perform") { 0 } else { each(0, 1) }].click(step)
  expect performed(tab) == outcome and is_at_top(tab)
}

test "moving an act restarts it too" {
  tab = open_performing("A1 B1")
  wait(1s)
  move_act(tab, "B", ["up"])
  expect performed(tab) == "5151 23 3333 34" and is_at_top(tab)
}

test "what changes neither the routine nor her piece leaves the routine going" {
  tab = open_performing("A2 B2")
  wait(1100ms)
  click_all(tab, ["2 loops of act 1", "Sunny", "Keep this piece", "Remove A"])
  expect marked_slot(tab) == 3
}

test "she cuts back to her piece, which is untouched" {
  tab = open_with_shelf("O G")
  tab.set_frame_rate(12)
  add_acts(tab, "G1")
  click_all(tab, ["Beat 2: 5", "Perform the routine"])
  wait(1s)
  tab.press("l")
  expect performed(tab) == "7171"
  tab.click(each("Back to my piece", "Perform O", "Remove act 1, G"))
  expect_one_piece_shown(tab)
  expect performed(tab) == "" and piece_in(tab) == opening() and tab.is_disabled("Undo")
  expect last_scene().flights.all(flight => flight.belongs_to(opening().pattern))
}

test "changing or opening a piece cuts to it" {
  tab = open_with_shelf("C G")
  tab.set_frame_rate(12)
  add_acts(tab, "G1")
  click_all(tab, ["Smoky", "Wild", "Undo", "Perform the routine"])
  wait(1s)
  tab.click(each("Regrow", "Fiery", "Study", "Undo", "Redo", "531", "Perform C", "Perform G"))
  expect_one_piece_shown(tab)
  expect performed(tab) == ""
  expect last_scene().flights.all(flight => flight.belongs_to(piece_in(tab).pattern))
}

test "a routine that has been emptied, in any tab, stays off the stage when it gets a new act" {
  tab = open_performing("A1")
  emptier = [tab, open_tab("/")][each(0, 1)]
  click_all(emptier, ["Remove act 1, A", "Put it back"])
  expect performed(tab) == "" and tab.count(css(".score")) == 1
}
