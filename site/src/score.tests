import test_tabs { BrowserTab, css, open_tab, wait }
import ./helpers { DarkProjector, locked_throws, numbers }
import ./stage/projector { Projector }

with test_tabs, Projector = DarkProjector {}

test "the score shows each throw, and the notes in the order that they're heard" {
  tab = open_tab("/")
  expect numbers(tab) == "753163353453"
  expect tab.texts(css(".silent .throw")) == ["1"]
  expect tab.texts(css(".note")).join(" ") == "C E G A F C A D G B D"
  expect tab.name_of(css(".roll")) == "The tune: C5, E5, G4, A5, F5, C5, A4, D4, G4, B4, D5"
}

test "a throw is joined to its note, which is at the right time and height" {
  tab = open_tab("/")
  tab.click("Beat 1: 7")

  // It strikes F5, the tenth step of 14, four and a half beats into the twelve.
  expect tab.texts(css(".note.chosen")) == ["F"]
  expect tab.attribute(css(".note.chosen"), "style") == "left: 41.67%; top: 38%;"
  path = tab.attribute(css(".roll path.chosen"), "d") else ""
  expect path.starts_with("M 4.17 0 Q 4.17 38 41.67 38 M -95.83 0")
  tab.click("Beat 1: 7")
  expect tab.count(css(".note.chosen")) == 0
}

test "the score follows the show" {
  set_time_limit(120s)
  tab = open_tab("/")

  // This is just after the fifth beat of the second loop.
  wait(3600ms + 1260ms)
  expect tab.name_of(css(".throw.now")) == "Beat 5: 6"
  expect tab.texts(css(".note.now")) == ["A"]

  // That's 4.2 beats in, and the first beat is half a tile from the edge.
  style = tab.attribute(css(".playhead"), "style") else ""
  left = style.strip_prefix("left: ")?.strip_suffix("%;")?.to_float() else panic("it's {style}")
  expect left.is_near(100.0 * 4.7 / 12.0, 1.0)
}

test "locked throws keep their heights and their notes through any regrowing" {
  tab = open_tab("/")
  for beat in [1, 5] { tab.click("Lock beat {beat}") }
  for choice in ["Regrow", "5 balls", "16 beats", "Regrow", "Throws up to 9", "3 balls"] {
    before = numbers(tab)
    tab.click(choice)
    after = numbers(tab)
    expect after != before and after[0] == '7' and after[4] == '6'
    expect locked_throws(tab) == ["7", "6"] and tab.texts(css(".note.locked")) == ["F", "D"]
  }
}

test "choices that would break a lock are out of reach until it's undone" {
  tab = open_tab("/")
  for beat in [1, 10] { tab.click("Lock beat {beat}") }
  expect tab.is_disabled("Throws up to 6") and tab.is_disabled("8 beats")
  expect tab.is_enabled("Throws up to 8") and tab.is_enabled("10 beats")
  tab.click("Unlock all")
  expect locked_throws(tab).is_empty() and numbers(tab) == "753163353453"
  expect tab.is_enabled("Throws up to 6") and tab.is_enabled("8 beats")
  tab.click("Undo")
  expect locked_throws(tab) == ["7", "4"]
}

test "there's nothing to regrow once every throw is locked" {
  tab = open_tab("/")
  for beat in 1..=12 { tab.click("Lock beat {beat}") }
  expect tab.is_disabled("Regrow") and tab.is_disabled("5 balls")
  tab.click("Lock beat 3")
  expect tab.is_enabled("Regrow")
}
