// Neither a kept piece nor another tab costs her the piece that she was working on.
import test_tabs { BrowserTab, css, open_tab, wait }
import ./helpers {
  DarkProjector, click_all, expect_one_piece_shown, locked_throws, piece_in, shelf_names,
}
import ./stage/projector { Projector }

with test_tabs, Projector = DarkProjector {}

const hers = "smoky.lively.7.753163353453.kMeibhfgeijh"

fn make_hers(tab: BrowserTab) { click_all(tab, ["Smoky", "Lock beat 2"]) }

// The opening piece is on the shelf as "Sunny no. 1", and hers is on the stage.
fn open_beside_kept() -> BrowserTab {
  tab = open_tab("/")
  tab.click("Keep this piece")
  make_hers(tab)
  tab
}

test "performing a kept piece puts hers on the shelf, once, and she can still weed it" {
  tab = open_beside_kept()
  tab.click("Perform Sunny no. 1")
  expect tab.is_visible("Your own piece is on your shelf, as “Smoky no. 2”.")
  tab.reload()
  click_all(tab, ["Perform Smoky no. 2", "Perform Sunny no. 1", "Perform Smoky no. 2"])
  expect shelf_names(tab) == ["Smoky no. 2", "Sunny no. 1"] and piece_in(tab).code() == hers
  click_all(tab, ["Remove Smoky no. 2", "Perform Sunny no. 1"])
  expect shelf_names(tab) == ["Sunny no. 1"]
}

test "a piece that she removed stays off the shelf until she has changed it" {
  tab = open_beside_kept()
  click_all(tab, ["Wild", "Keep this piece", "Lively", "Keep this piece"])
  remover = [tab, open_tab("/")][each(0, 1)]
  click_all(remover, ["Remove Smoky no. 3", "Remove Smoky no. 2"])
  if each(false, true) { tab.reload() }
  changes = each<List<Str>>([], ["Easy"], ["Easy", "Lively"])
  click_all(tab, changes + ["Perform Sunny no. 1"])
  expect shelf_names(tab)
    == if changes.is_empty() { ["Sunny no. 1"] } else { ["Smoky no. 4", "Sunny no. 1"] }
}

test "Undo and Redo count as changing a piece that she removed" {
  tab = open_beside_kept()
  click_all(tab, ["Keep this piece", "Remove Smoky no. 2", "Undo", "Redo", "Perform Sunny no. 1"])
  expect shelf_names(tab) == ["Smoky no. 3", "Sunny no. 1"]
}

test "hers is shelved even if she's looking at it through its own link" {
  tab = open_beside_kept()
  tab.visit("/?piece={hers}")
  tab.click("Perform Sunny no. 1")
  expect shelf_names(tab) == ["Smoky no. 2", "Sunny no. 1"]
}

test "if the shelf can't be saved, the kept piece is performed, and Undo has hers" {
  tab = open_beside_kept()
  tab.click("Pause")
  tab.set_storage_full(true)
  tab.click("Perform Sunny no. 1")
  expect tab.count(css(".locked .throw")) == 0
  wait(1m)
  expect tab.is_visible(
    "Your own piece wasn’t kept, since the shelf couldn’t be saved. Undo still has it."
  )
  tab.click("Undo")
  expect locked_throws(tab) == ["5"]
}

const link = "/?piece=fiery.easy.5.5313.hfgi"

test "a link shelves hers even if she has removed it from the shelf" {
  tab = open_tab("/")
  make_hers(tab)
  click_all(tab, ["Keep this piece", "Remove Smoky no. 1"])
  tab.visit(link)
  tab.click("Wild")
  expect shelf_names(tab) == ["Smoky no. 2"]
  expect tab.is_visible("Your own piece is on your shelf, as “Smoky no. 2”.")
}

fn notice_of(name: Str) -> Text { "Your piece from another tab is on your shelf, as “{name}”." }

// Gives a tab on the opening piece, since which she has made hers in another and closed that.
fn open_older_tab() -> BrowserTab {
  (older, newer) = (open_tab("/"), open_tab("/"))
  make_hers(newer)
  newer.close()
  older
}

test "a change in an older tab shelves the piece that it saves over, and later ones add nothing" {
  tab = open_older_tab()
  (address, code) =
    each((none, "sunny.wild.7.753163353453.kmeibhfgeijh"), (some(link), "fiery.wild.5.5313.hfgi"))
  if address is some(it) { tab.visit(it) }
  tab.click("Wild")
  expect piece_in(tab).code() == code and tab.is_visible(notice_of("Smoky no. 1"))
  click_all(tab, ["Dreamy", "Regrow", "Undo"])
  tab.reload()
  tab.click("Regrow")
  open_tab("/").click("Regrow")
  expect shelf_names(tab) == ["Smoky no. 1"]
  tab.click("Perform Smoky no. 1")
  expect piece_in(tab).code() == hers
}

test "performing the routine shelves nothing, but leaving it by a change does" {
  tab = open_tab("/")
  click_all(tab, ["Keep this piece", "Add to routine: Sunny no. 1"])
  newer = open_tab("/")
  make_hers(newer)
  newer.close()
  click_all(tab, ["Perform the routine", "Back to my piece"])
  expect shelf_names(tab) == ["Sunny no. 1"]
  click_all(tab, ["Perform the routine", "Wild"])
  expect_one_piece_shown(tab)
  expect piece_in(tab).code() == "sunny.wild.7.753163353453.kmeibhfgeijh"
  expect tab.is_visible(notice_of("Smoky no. 2"))
}

test "a link that waited in its own tab shelves her latest piece, and the one that Undo has" {
  first = open_tab("/")
  first.click("Dreamy")
  second = open_tab(link)
  make_hers(first)
  first.close()
  second.click("Wild")
  expect second.is_visible(notice_of("Smoky no. 2"))
  expect shelf_names(second) == ["Smoky no. 2", "Dreamy no. 1"]
  second.click("Perform Smoky no. 2")
  expect piece_in(second).code() == hers
}

test "going between two open tabs adds a card each time, unless they've come to the same piece" {
  (one, other) = (open_tab("/"), open_tab("/"))
  one.click("Smoky")
  other.click("Smoky")
  one.click("Dreamy")
  expect shelf_names(one).is_empty()
  other.click("Fiery")
  one.click("Undo")
  expect shelf_names(one) == ["Fiery no. 2", "Dreamy no. 1"]
}

test "another tab's piece isn't shelved if it's the opening piece, or is there already" {
  (older, newer) = (open_tab("/"), open_tab("/"))
  older.click("Dreamy")
  click_all(newer, each<List<Str>>(["Smoky", "Undo"], ["Smoky", "Keep this piece"]))
  names = shelf_names(older)
  older.click("Wild")
  expect shelf_names(older) == names and older.count(css(".toast")) == 0
}

test "a link to the other tab's piece shelves it only if she leaves it without working from it" {
  tab = open_older_tab()
  tab.visit("/?piece={hers}")
  (step, names) = each<(Str, List<Text>)>(("Wild", []), ("Undo", ["Smoky no. 1"]))
  tab.click(step)
  expect shelf_names(tab) == names
}

test "if the shelf can't be saved, the change goes ahead, and one warning has the piece's link" {
  tab = open_older_tab()
  tab.click("Pause")
  tab.set_storage_full(true)
  click_all(tab, ["Wild", "Dreamy"])
  expect tab.texts(css(".settings [aria-pressed=true]")).has("Wild")
  wait(1m)
  [warning] = tab.texts(css(".toast")) else panic("there should be just one")
  expect warning.starts_with("Your piece from another tab wasn’t kept, since the shelf couldn’t")
  expect warning.contains("/?piece={hers}") and not warning.contains("Undo")

  // The draft couldn't be saved either, so it isn't too late.
  tab.set_storage_full(false)
  tab.click("Fiery")
  expect tab.is_visible(notice_of("Smoky no. 1"))
  tab.reload()
  expect shelf_names(tab) == ["Smoky no. 1"]
}

test "that warning fits a phone" {
  tab = open_older_tab()
  tab.click("Pause")
  tab.resize(360, 740)
  tab.set_storage_full(true)
  tab.click("Wild")
  wait(1s)
  button = tab.bounding_box(css("[data-kind=warning] button"))
  expect button.x + button.width <= 360.0
}

test "a tab whose draft couldn't be saved doesn't take its earlier one for another tab's" {
  tab = open_tab("/")
  make_hers(tab)
  tab.set_storage_full(true)
  click_all(tab, ["Wild", "Dreamy"])
  tab.set_storage_full(false)
  if each(false, true) { tab.reload() }
  tab.click("Fiery")
  expect shelf_names(tab).is_empty() and tab.count(css(".toast")) == 0
}
