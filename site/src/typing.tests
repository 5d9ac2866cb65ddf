import test_tabs { css, open_tab, wait }
import ./helpers { DarkProjector, last_scene, numbers }
import ./stage/projector { Projector }

with test_tabs, Projector = DarkProjector {}

test "a typed pattern is juggled, and the settings follow it" {
  tab = open_tab("/")
  tab.type("Siteswap", "97531")
  tab.press("enter")
  expect numbers(tab) == "9753197531" and last_scene().flights.size == 5
  expect tab.texts(css(".settings [aria-pressed=true]"))[..3] == ["5", "9", "10"]
  expect Set.of(tab.texts(css(".note"))).size > 2
  tab.click("441")
  expect numbers(tab) == "441441441441" and tab.value("Siteswap") == "441"
}

test "a mistake is explained, changes nothing, and is forgotten once it's being mended" {
  tab = open_tab("/")
  for (text, complaint) in [
    ("", "Write a digit from 0 to 9 for each throw, as in 531."),
    ("532", "The throws must average to a whole number of balls, and 10 ÷ 3 doesn’t."),
    ("513", "The throws on beats 1 and 2 would land together."),
    ("97", "That takes 8 balls, and she juggles from 1 to 7."),
    (
      "123456789",
      "That’s too long. A loop has up to 16 beats, and an odd pattern has to fit twice.",
    ),
  ] {
    tab.type("Siteswap", text)
    tab.click("Juggle it")
    expect tab.texts(css(".typing [role=alert]")) == [complaint] and tab.is_disabled("Undo")
  }

  tab.type("Siteswap", "53")
  expect tab.count(css(".typing [role=alert]")) == 0
}

test "a classic doesn't override a lock" {
  tab = open_tab("/")
  tab.click("Lock beat 1")
  tab.click("531")
  expect tab.is_visible("That would change the locked throw on beat 1. Unlock it first.")
  tab.click("7531")
  expect numbers(tab) == "75317531" and tab.texts(css(".note.locked")) == ["F"]
}

test "a locked throw is made on the way into a typed pattern, with no ball jumping" {
  tab = open_tab("/?piece=sunny.lively.5.5151.hhEh")
  before = last_scene().flights
  tab.type("Siteswap", "1551")
  tab.click("Juggle it")
  expect numbers(tab) == "15511551" and last_scene().flights == before
  wait(750ms)
  expect last_scene().flights.any(it => (it.thrown, it.beats, it.key) == (2, 5, 4))
}

test "locking a throw that no ball can now get to cuts to the pattern, so that it's made" {
  tab = open_tab("/?piece=sunny.lively.5.5151.hhhh")
  tab.type("Siteswap", "1551")
  tab.click("Juggle it")
  wait(450ms)
  expect last_scene().flights.all(it => it.landing() != 2)
  tab.click("Lock beat 3")
  wait(300ms)
  expect last_scene().flights.any(it => (it.thrown, it.beats) == (2, 5))
}

test "a throw of ten or more is refused, and isn't juggled as two throws" {
  tab = open_tab("/")
  for text in ["11 1", "11,1", "10 8 6 4 2"] {
    tab.type("Siteswap", text)
    tab.click("Juggle it")
    expect tab.texts(css(".typing [role=alert]"))
      == ["She throws no higher than 9. If each digit is a throw, leave out the spaces and commas."]
    expect numbers(tab) == "753163353453" and tab.is_disabled("Undo")
  }
}
