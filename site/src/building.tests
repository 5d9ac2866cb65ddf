// Building a routine from the shelf, and reading it.
import test_tabs { BrowserTab, css, open_blank_tab, open_tab, wait }
import ./helpers {
  DarkProjector, act_names, add_acts, click_all, fill_shelf, move_act, open_with_shelf, written,
}
import ./rules/samples { code_of }
import ./stage/projector { Projector }

with test_tabs, Projector = DarkProjector {}

test "kept pieces are chained, and written out with their names, bridges and length" {
  tab = open_blank_tab()
  for letter in ["A", "B"] {
    tab.visit("/?piece={code_of(letter)}")
    tab.click("Keep this piece")
  }

  expect tab.has_text(css(".routine"), "Add up to 6 pieces from your shelf")
  tab.click("Add to routine: Sunny no. 1")
  expect tab.is_visible("Added “Sunny no. 1” to your routine.") and written(tab) == "3333 3333"
  tab.click("Add to routine: Sunny no. 2")
  expect written(tab) == "3333 3333 34 5151 5151 23"
  expect act_names(tab) == ["Sunny no. 1", "Sunny no. 2"]
  expect tab.texts(css(".routine .bridge")) == ["Bridge 34", "Bridge 23"]
  expect tab.texts(css(".routine .length")) == ["20 beats · 6 seconds"]
}

test "each act has its own loops, and its own tempo in the routine's length" {
  tab = open_with_shelf("A D")
  add_acts(tab, "A1 D1")
  expect tab.texts(css(".routine .length")) == ["12 beats · 4.2 seconds"]
  add_acts(tab, "A4")
  expect written(tab) == "3333 34 5151 23 3333 3333 3333 3333"
  expect tab.texts(css(".loops [aria-pressed=true]")) == ["1", "1", "4"]
}

test "an act outlasts a reload, whatever becomes of its card, and Undo leaves it alone" {
  tab = open_with_shelf("A B")
  tab.click("Smoky")
  add_acts(tab, "A1 B3")
  tab.click("Undo")
  tab.click("Remove B")
  tab.type("Name of 3333", "Cascade")
  tab.reload()
  expect act_names(tab) == ["A", "B"] and written(tab) == "3333 34 5151 5151 5151 23"
}

test "an act is moved by the keys, and the bridges follow" {
  tab = open_with_shelf("A B C")
  add_acts(tab, "A1 B1 C1")
  expect written(tab) == "3333 34 5151 23 5313"
  move_act(tab, "B", ["up"])
  expect written(tab) == "5151 23 3333 5313 34" and tab.is_focused("Move B")
  tab.click("Remove B")
  tab.reload()
  expect written(tab) == "5151 23 3333 5313 34" and act_names(tab) == ["B", "A", "C"]
  move_act(tab, "B", ["down", "down"])
  expect act_names(tab) == ["A", "C", "B"]
}

test "on a phone, an act is moved by tapping its handle and then its new place" {
  tab = open_blank_tab()
  tab.add_touch_screen()
  tab.resize(360, 740)
  fill_shelf(tab, "A B")
  tab.visit("/")
  tab.click("Pause")
  add_acts(tab, "A1 B1")
  wait(6s)
  tab.tap("Move B")
  tab.tap(css(".routine h3", text: "A"))
  expect written(tab) == "5151 23 3333 34"
}

test "an act with other balls is refused, and so is a seventh" {
  tab = open_with_shelf("A G")
  add_acts(tab, "A2")
  tab.click("Add to routine: G")
  expect tab.is_visible("“G” can’t be added. It has 4 balls, and the routine has 3.")
  for _ in 0..6 { tab.click("Add to routine: A") }
  expect tab.is_visible("“A” can’t be added. A routine has at most 6 acts.")
  expect act_names(tab).join("") == "AAAAAA"
}

test "a removed act can be put back as it was, for ten seconds" {
  tab = open_with_shelf("A B C")
  tab.click("Pause")
  add_acts(tab, "A1 B3 C1")
  tab.click("Remove act 2, B")
  expect written(tab) == "3333 5313"
  wait(9s)
  tab.click("Put it back")
  expect written(tab) == "3333 34 5151 5151 5151 23 5313"
  tab.click("Remove act 1, A")
  wait(11s)
  expect not tab.is_visible("Put it back") and act_names(tab) == ["B", "C"]
}

test "an act that no longer fits isn't put back" {
  tab = open_with_shelf("A G")
  add_acts(tab, "A2")
  tab.click("Remove act 1, A")
  add_acts(tab, "G2")
  tab.click("Put it back")
  expect tab.is_visible("“A” can’t be put back. It has 3 balls, and the routine has 4.")
  for _ in 0..5 { tab.click("Add to routine: G") }
  click_all(tab, ["Remove act 1, G", "Add to routine: G", "Put it back"])
  expect tab.is_visible("“G” can’t be put back. A routine has at most 6 acts.")
  expect act_names(tab).join("") == "GGGGGG"
}

test "two tabs share a routine, and neither loses the other's change" {
  one = open_with_shelf("A B C")
  other = open_tab("/")
  add_acts(one, "A1")
  add_acts(other, "B1")
  one.click("Remove act 1, A")
  add_acts(other, "C1")
  one.click("Put it back")
  for tab in [one, other] { expect written(tab) == "3333 34 5151 23 5313" }
}

// Such as "xA2", which is two loops of A under the id x.
fn saved_routine(words: Str) -> Text {
  acts = words.words().list().map(word => {
    (id, letter, loops) = (word[..1], word[1..2], word[2..])
    "\{\"id\":\"{id}\",\"name\":\"{letter}\",\"code\":\"{code_of(letter)}\",\"loops\":{loops}}"
  })

  "\{\"acts\":[{acts.join(",")}]}"
}

// Another tab saves the routine, and this one hasn't heard yet.
fn save_elsewhere(tab: BrowserTab, words: Str) {
  tab.store(:local, "routine", saved_routine(words), is_heard: false)
}

test "a change that's made just after another tab's goes by the newest routine" {
  tab = open_with_shelf("A")
  tab.store(:local, "routine", saved_routine("xA1 yB1"))
  (elsewhere, step, outcome) = each(
    ("yB1 xA1", "3 loops of act 1", "5151 23 3333 3333 3333 34"),
    ("yB1 zC1 xA1", "Remove act 1, A", "5151 23 5313 34"),
    ("yB1", "Remove act 1, A", "5151"),
    ("zG1", "Add to routine: A", "7171"),
    ("uC1 vC1 wC1 xC1 yC1 zC1", "Add to routine: A", "5313 5313 5313 5313 5313 5313"),
  )
  save_elsewhere(tab, elsewhere)
  tab.click(step)
  expect written(tab) == outcome
  tab.reload()
  expect written(tab) == outcome
}

test "a move that's made just after another tab's change keeps that change" {
  tab = open_blank_tab()
  save_elsewhere(tab, "xA1 yB1")
  tab.visit("/")
  save_elsewhere(tab, "zC1 xA1 yB2")
  move_act(tab, "B", ["up"])
  expect written(tab) == "5313 34 5151 5151 23 3333"
}

test "a damaged act doesn't spoil the rest of the routine" {
  tab = open_blank_tab()
  save_elsewhere(tab, "uZ1 vA1 wB5 xG1 vB1 yC1")
  tab.visit("/")
  expect written(tab) == "3333 5313"
}

test "the page says if the routine couldn't be saved, and saves it when there's room" {
  unsaved = "Your last changes aren’t saved"
  tab = open_with_shelf("A B")
  tab.set_storage_full(true)
  add_acts(tab, "A1 B1")
  expect tab.has_text(css(".routine"), unsaved) and tab.count(css(".save-failed")) == 1
  expect not tab.is_visible("Added “A” to your routine.") and written(tab) == "3333 34 5151 23"
  tab.click("Save again")
  expect tab.has_text(css(".routine"), unsaved)
  tab.set_storage_full(false)
  tab.click("Save again")
  expect not tab.has_text(css(".routine"), unsaved)
  tab.reload()
  expect written(tab) == "3333 34 5151 23"
}
