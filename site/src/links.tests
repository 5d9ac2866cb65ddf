// Trying out a friend's link never costs her the piece that she was working on.
import test_tabs { BrowserTab, css, open_tab }
import ./helpers { DarkProjector, numbers, piece_in }
import ./stage/projector { Projector }

with test_tabs, Projector = DarkProjector {}

const link = "/?piece=smoky.easy.5.5313.hfgi"

// The opening piece, made Dreamy and with beat 2 locked.
const hers = "dreamy.lively.7.753163353453.kMeibhfgeijh"
const kept_notice = "Your own piece is on your shelf, as “Dreamy no. 1”."

fn cards(tab: BrowserTab) -> List<Text> { tab.texts(css(".perform small")) }

test "changing a friend's piece puts hers on the shelf, whole, and says so" {
  tab = open_tab("/")
  for step in ["Dreamy", "Lock beat 2"] { tab.click(step) }
  tab.visit(link)
  expect cards(tab).is_empty()
  tab.click("Study")
  expect tab.is_visible("Perform Dreamy no. 1") and tab.is_visible(kept_notice)
  tab.click("Wild")
  tab.reload()
  expect numbers(tab) == "5313" and piece_in(tab).code() == "smoky.wild.5.5313.hfgi"
  expect cards(tab) == ["4 balls · Dreamy · Lively"]
  tab.click("Perform Dreamy no. 1")
  expect piece_in(tab).code() == hers and tab.texts(css(".locked .throw")) == ["5"]
}
