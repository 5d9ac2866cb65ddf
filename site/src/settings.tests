import test_tabs { BrowserTab, css, open_tab, wait }
import ./helpers { DarkProjector, QuietSpeaker, click_all, heard, last_scene, shown_numbers }
import ./rules/performance { Flight }
import ./sound/speaker { Speaker }
import ./stage/projector { Projector }

with test_tabs, Projector = DarkProjector {}, Speaker = QuietSpeaker {}

fn chosen(tab: BrowserTab) -> Text { tab.texts(css(".settings [aria-pressed=true]")).join(" ") }

test "the pattern grows to the balls, the highest throw and the length that are chosen" {
  tab = open_tab("/")
  expect chosen(tab) == "4 7 12 Sunny Lively"
  click_all(tab, ["3 balls", "Throws up to 6", "8 beats"])
  expect chosen(tab) == "3 6 8 Sunny Lively"
  scene = last_scene()
  expect (scene.numbers.size, scene.numbers.sum(), scene.numbers.max()) == (8, 24, some(6))
  expect scene.flights.size == 3
}

test "more balls raise the highest throw, which can't then go under them" {
  tab = open_tab("/")
  tab.click("7 balls")
  expect chosen(tab) == "7 9 12 Sunny Lively"
  expect tab.is_disabled("Throws up to 6") and tab.is_enabled("Throws up to 7")
  tab.click("Throws up to 7")
  expect shown_numbers() == "777777777777"
}

test "choosing what's already chosen changes nothing" {
  tab = open_tab("/")
  click_all(tab, ["4 balls", "Throws up to 7", "12 beats", "Sunny", "Lively"])
  expect shown_numbers() == "753163353453" and tab.is_disabled("Undo")
}

test "Regrow makes another pattern, and Undo and Redo go between the two" {
  tab = open_tab("/")
  tab.click("Regrow")
  grown = shown_numbers()
  expect grown != "753163353453" and chosen(tab) == "4 7 12 Sunny Lively"
  tab.click("Undo")
  expect shown_numbers() == "753163353453" and tab.is_disabled("Undo")
  tab.click("Redo")
  expect shown_numbers() == grown and tab.is_disabled("Redo")
}

test "regrowing in mid-show leaves every ball where it is" {
  tab = open_tab("/")
  wait(1s)
  before = last_scene()
  tab.click("Regrow")
  expect (last_scene().flights, last_scene().time) == (before.flights, before.time)
}

test "a high ball stays in sight when the highest throw is lowered under it" {
  tab = open_tab("/?piece=sunny.study.9.9111.hhhh")
  tab.set_frame_rate(10)
  tab.click("Throws up to 4")
  wait(2s)
  scene = last_scene()
  expect scene.flights.has(Flight { thrown: 0, beats: 9, key: 7 })
  for flight in scene.flights { expect scene.ball(flight).y > 0.0 }
}

test "regrowing while paused shows the new pattern's throws at once" {
  tab = open_tab("/")
  tab.click("Pause")
  tab.click("Regrow")
  scene = last_scene()
  expect scene.flights.all(flight => flight.beats == scene.numbers[flight.thrown.floor_mod(12)])
}

test "a mood retunes the same tune, and a tempo changes its pace" {
  tab = open_tab("/")
  click_all(tab, ["Wistful", "Easy", "Hear the tune"])
  expect tab.texts(css(".scale")) == ["C minor"]

  // A loop of 12 beats takes 4.8 seconds, and the second one's first note comes just after that.
  wait(4700ms)
  expect heard().join(" ") == "E♭5 G4 A♭5 F5 C5 A♭4 D4 G4 B♭4 D5"
  expect shown_numbers() == "753163353453"
}

test "locking a throw while paused leaves each ball, and so its color, where it is" {
  tab = open_tab("/")
  wait(1s)
  tab.click("Pause")
  before = last_scene().flights
  tab.click("Lock beat 1")
  expect last_scene().flights == before
}
