import test_tabs { css, open_tab }
import ./helpers { DarkProjector, QuietSpeaker, locked_throws, numbers }
import ./sound/speaker { Speaker }
import ./stage/projector { Projector }

with test_tabs, Projector = DarkProjector {}, Speaker = QuietSpeaker {}

test "each shortcut does what the guide says" {
  tab = open_tab("/")
  tab.press("s")
  tab.press("p")
  expect tab.is_visible("Mute") and tab.is_visible("Play")
  tab.press("l")
  expect tab.is_disabled("Undo")
  tab.click("Beat 2: 5")
  tab.press("l")
  expect locked_throws(tab) == ["5"]
  tab.press("r")
  grown = numbers(tab)
  tab.press("ctrl+z")
  expect numbers(tab) == "753163353453" and grown != "753163353453"
  tab.press("ctrl+shift+z")
  tab.press("k")
  tab.press("k")
  expect tab.texts(css(".perform strong")) == [grown]
}

test "typing a name sets off no shortcuts" {
  tab = open_tab("/")
  tab.click("Keep this piece")
  tab.type("Name of 753163353453", "sparkler")
  expect numbers(tab) == "753163353453"
    and tab.is_visible("Pause")
    and tab.is_visible("Hear the tune")
}
