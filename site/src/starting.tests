// Starting the loop on the throw that's picked.
import test_tabs { BrowserTab, css, open_blank_tab, open_tab, wait }
import ./helpers {
  DarkProjector, QuietSpeaker, click_all, copied_code, expect_one_piece_shown, heard, last_scene,
  piece_in, written,
}
import ./rules/samples { code_of }
import ./sound/speaker { Speaker }
import ./stage/projector { Projector }

with test_tabs, Projector = DarkProjector {}, Speaker = QuietSpeaker {}

fn open_piece(code: Str) -> BrowserTab { open_tab("/?piece={code}") }

fn pick(tab: BrowserTab, beat: Int) { tab.click(css(".throws li:nth-child({beat}) .throw")) }

fn start_on(tab: BrowserTab, beat: Int) {
  pick(tab, beat)
  tab.click("Start here")
}

fn tune(tab: BrowserTab) -> Text { tab.name_of(css(".roll")).replace("The tune: ", "") }
fn picked(tab: BrowserTab) -> Text { tab.name_of(css(".throw[aria-pressed=true]")) }

test "the loop is turned in one step for Undo, and outlasts a reload" {
  tab = open_piece(code_of("O"))
  start_on(tab, 5)
  expect tab.count(css(".toast")) == 0
  expect copied_code(tab) == "sunny.lively.7.633534537531.bhfgeijhkmei"
  expect tune(tab) == "A5, F5, C5, A4, D4, G4, B4, D5, C5, E5, G4"
  expect picked(tab) == "Beat 1: 6" and tab.is_disabled("Start here")
  expect_one_piece_shown(tab)
  tab.click("Undo")
  expect copied_code(tab) == "sunny.lively.7.753163353453.kmeibhfgeijh" and tab.is_disabled("Undo")
  tab.click("Redo")
  tab.reload()
  tab.click("Copy the pattern")
  expect tab.copied() == "633534537531"
}

test "any throw can be the start, even a rest" {
  (code, beat, wanted, notes) = each(
    ("sunny.lively.5.5313.hfgi", 2, "sunny.lively.5.3135.fgih", "A4, C5, D5"),
    ("sunny.lively.5.5313.hfgi", 3, "sunny.lively.5.1353.gihf", "A4, C5, D5"),
    ("wistful.easy.9.009009.gihigj", 6, "wistful.easy.9.900900.jgihig", "E♭5, C5"),
    ("wistful.easy.9.009009.gihigj", 2, "wistful.easy.9.090090.ihigjg", "C5, E♭5"),
    ("sunny.lively.5.2352.gifi", 4, "sunny.lively.5.2235.igif", "A4, D5"),
  )
  tab = open_piece(code)
  start_on(tab, beat)
  expect copied_code(tab) == wanted and tune(tab) == notes
}

test "the button is there only while a throw is picked" {
  tab = open_piece("sunny.lively.5.5313.hfgi")
  expect tune(tab) == "D5, A4, C5" and tab.count("Start here") == 0
  pick(tab, 3)
  expect tab.is_enabled("Start here")
  tab.click("Done")
  expect tab.count("Start here") == 0
}

test "a loop that's the same from there leaves nothing to undo, and beat 1 is picked" {
  tab = open_piece("sunny.lively.5.5151.bibi")
  start_on(tab, 3)
  expect picked(tab) == "Beat 1: 5" and tab.is_disabled("Start here") and tab.is_disabled("Undo")
}

test "a notice names the beats that can't reach their keys, and Undo brings those back" {
  (code, wanted, notice) = each(
    (
      code_of("O"),
      "sunny.lively.7.531633534537.lfichfgfijhk",
      "Beats 1, 2, 4 and 8 can’t reach their keys from the other hand, so they take the nearest.",
    ),
    (
      code_of("A"),
      "sunny.lively.5.3333.jhjh",
      "Beat 3 can’t reach its key from the other hand, so it takes the nearest.",
    ),
  )
  tab = open_piece(code)
  start_on(tab, 2)
  expect tab.is_visible(notice) and copied_code(tab) == wanted
  tab.click("Undo")
  expect copied_code(tab) == code
}

test "a start that would disturb a lock is dimmed, with the reason, until she unlocks it" {
  reason = "Locked throws stay on their beats. Unlock them to start here."
  tab = open_piece("sunny.lively.5.5313.hFgi")
  pick(tab, 1)
  expect tab.is_disabled("Start here") and not tab.is_visible(reason)
  for beat in [2, 3] {
    pick(tab, beat)
    expect tab.is_disabled("Start here") and tab.is_visible(reason)
  }

  click_all(tab, ["Unlock all", "Start here"])
  expect copied_code(tab) == "sunny.lively.5.1353.gihf" and not tab.is_visible(reason)
}

test "she works her way into it, and then plays the tune from its new start" {
  tab = open_piece("sunny.lively.5.5313.hfgi")
  tab.set_frame_rate(10)
  tab.click("Hear the tune")
  wait(1s)
  flights = last_scene().flights
  start_on(tab, 2)
  expect last_scene().flights == flights and last_scene().numbers == [3, 1, 3, 5]
  wait(6s)
  expect last_scene().flights.all(flight => flight.belongs_to(piece_in(tab).pattern))
  expect heard().join(" ").contains("A4 C5 D5 A4 C5 D5")
}

test "the sound file is of the piece from its new start" {
  tab = open_piece("sunny.lively.5.5313.hfgi")
  start_on(tab, 2)
  tab.click("Download the sound")
  typed = open_tab("/?piece=sunny.lively.5.3135.fgih", browser: "other")
  typed.click("Download the sound")
  expect tab.downloads().map(file => file.name) == ["jugglers-piano-3135-sunny.wav"]
  expect tab.downloads() == typed.downloads()
}

test "the shelf and the routine are left alone, and the new start can save its bridges" {
  tab = open_blank_tab()
  for place, code in ["sunny.lively.5.3333.hjhl", "sunny.lively.5.2352.gkfi"] {
    tab.visit("/?piece={code}")
    tab.click("Keep this piece")
    tab.click("Add to routine: Sunny no. {place + 1}")
    tab.click("1 loop of act {place + 1}")
  }

  expect written(tab) == "3333 34 2352 23"
  saved = ["shelf", "routine"].map(key => tab.stored(:local, key))
  tab.click("Perform Sunny no. 2")
  start_on(tab, 3)
  expect copied_code(tab) == "sunny.lively.5.5223.figk"
  expect tab.texts(css(".perform strong")) == ["2352", "3333"] and written(tab) == "3333 34 2352 23"
  expect ["shelf", "routine"].map(key => tab.stored(:local, key)) == saved and not saved.has(none)

  tab.click("Keep this piece")
  tab.click("Remove act 2, Sunny no. 2")
  click_all(tab, ["Add to routine: Sunny no. 3", "1 loop of act 2"])
  expect written(tab) == "3333 5223"
  expect tab.texts(css(".routine .length")) == ["8 beats · 2.4 seconds"]
}

test "starting a friend's piece elsewhere puts her own on the shelf" {
  tab = open_tab("/")
  tab.click("Dreamy")
  own = copied_code(tab)
  tab.visit("/?piece=sunny.lively.5.5313.hfgi")
  start_on(tab, 2)
  expect tab.is_visible("Your own piece is on your shelf, as “Dreamy no. 1”.")
  expect copied_code(tab) == "sunny.lively.5.3135.fgih"
  tab.click("Perform Dreamy no. 1")
  expect copied_code(tab) == own
}

const longest = "spooky.study.9.9595959595959595.efghijkjihgfefgh"
const longest_turned = "spooky.study.9.5959595959595959.hefghijkjihgfefg"

test "on a phone, the button suits a finger, and the score scrolls back to the throw" {
  tab = open_blank_tab()
  tab.add_touch_screen()
  tab.set_reduced_motion(true)
  tab.resize(360, 740)
  tab.visit("/?piece={longest}")
  tab.tap("Beat 16: 5")
  expect tab.bounding_box("Beat 1: 9").x < 0.0
  button = tab.bounding_box("Start here")
  expect button.height >= 44.0 and button.y + button.height <= 740.0
  expect not tab.overflows_horizontally(css("html"))
  tab.tap("Start here")
  expect tab.bounding_box("Beat 1: 5").x >= 0.0 and copied_code(tab) == longest_turned
}

fn tab_to(tab: BrowserTab, target: Str) {
  for _ in 0..50 {
    if not tab.is_focused(target) { tab.press("tab") }
  }

  expect tab.is_focused(target)
}

test "by the keyboard alone, the focus goes with the throw when the button dims" {
  tab = open_piece(longest)
  key = each("enter", "space")
  for target in ["Beat 16: 5", "Start here"] {
    tab_to(tab, target)
    tab.press(key)
  }

  expect tab.is_disabled("Start here") and tab.is_focused("Beat 1: 5")
  expect picked(tab) == "Beat 1: 5" and copied_code(tab) == longest_turned
}
