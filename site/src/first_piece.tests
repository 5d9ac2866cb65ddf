// The example in README.md, step by step.
import test_tabs { BrowserTab, css, open_tab }
import ./helpers { DarkProjector, QuietSpeaker, copied_code, numbers, shelf_names }
import ./sound/speaker { Speaker }
import ./stage/projector { Projector }

with test_tabs, Projector = DarkProjector {}, Speaker = QuietSpeaker {}

fn score(tab: BrowserTab) -> (Text, Text) { (numbers(tab), tab.texts(css(".note")).join(" ")) }

test "a first piece is made, locked, mutated and kept as the README shows" {
  tab = open_tab("/")
  tab.click("Hear the tune")
  expect score(tab) == ("753163353453", "C E G A F C A D G B D")
  tab.click("Smoky")
  expect score(tab) == ("753163353453", "C E♭ G A F C A D G B♭ D")
  expect tab.is_visible("31 possible")
  tab.click("Lock beat 2")
  expect tab.is_visible("26 possible") and tab.texts(css(".note.locked")) == ["A"]
  tab.click(css(".offer", showing: "Beats 1 and 3 trade landings"))
  expect score(tab) == ("555163353453", "C E♭ F A G C A D G B♭ D")
  tab.click("Keep this piece")
  expect shelf_names(tab) == ["Smoky no. 1"]
  expect copied_code(tab) == "smoky.lively.7.555163353453.kMeibhfgeijh"
}
