import test_tabs { BrowserTab, css, open_tab, wait }
import ./helpers { DarkProjector, QuietSpeaker, heard }
import ./sound/speaker { Speaker }
import ./stage/projector { Projector }

with test_tabs, Projector = DarkProjector {}, Speaker = QuietSpeaker {}

fn story(tab: BrowserTab) -> Text { tab.texts(css(".story")).join("") }

test "the page shows that the throws average to the balls" {
  tab = open_tab("/")
  expect tab.is_visible("These throws add up to 48, and 48 ÷ 12 beats = 4 balls.")
  tab.click("1 ball")
  expect tab.is_visible("These throws add up to 12, and 12 ÷ 12 beats = 1 ball.")
}

test "a throw that's picked is explained" {
  tab = open_tab("/")
  tab.click("Beat 10: 4")
  expect story(tab)
    == "Beat 10. The ball leaves on the right, strikes D5, and is thrown again from the right on beat 2."
  tab.click("Beat 4: 1")
  expect story(tab)
    == "Beat 4. The ball is passed silently to the left, and thrown again on beat 5."
  expect tab.count(css(".keys")) == 0 and tab.count(css(".ring")) == 0
  tab.click("Done")
  expect story(tab) == "" and tab.count(css(".stage svg")) == 0
}

test "holds and empty hands are explained too" {
  tab = open_tab("/?piece=sunny.easy.5.2011.hhhh")
  tab.click("Beat 1: 2")
  expect story(tab) == "Beat 1. The ball is held on the left, and thrown again on beat 3."
  tab.click("Beat 2: 0")
  expect story(tab) == "Beat 2. The hand on the right is empty."
}

test "a throw can be aimed only at the keys that it reaches, and then plays its new note" {
  tab = open_tab("/")
  tab.click("Beat 3: 3")
  expect tab.texts(css(".keys button:enabled")).join(" ") == "F G A B C D E"
  expect tab.count(css(".ring")) == 7
  tab.click("Hear the tune")
  tab.click("Aim at B4")
  expect tab.texts(css(".note.chosen")) == ["B"]

  // Aiming makes no sound of its own.
  expect heard().is_empty()
  wait(1s)
  expect heard() == ["E5", "B4"]
}

test "a ring on the stage aims the throw, and its path goes through that ring" {
  tab = open_tab("/")
  tab.click("Beat 1: 7")
  tab.click(css(".ring:first-of-type"))
  expect story(tab).contains("strikes C4")

  // A ball on the first key has its middle 12 above where it touches.
  expect (tab.attribute(css("polyline"), "points") else "").contains(" 71.9,483.2 ")
}

test "a locked throw can't be aimed" {
  tab = open_tab("/")
  tab.click("Beat 1: 7")
  tab.click("Lock beat 1")
  expect tab.count(css(".keys")) == 0 and tab.count(css(".ring")) == 0
  expect tab.is_visible("It’s locked. Unlock it to aim it at another key.")
}
