// A change in one tab never costs her the piece that she made in another.
import test_tabs { BrowserTab, css, open_tab, wait }
import ../helpers { DarkProjector, click_all, expect_one_piece_shown, piece_in, shelf_names }
import ../stage/projector { Projector }
import ./common { friends_link, her_piece, make_hers }

with test_tabs, Projector = DarkProjector {}

fn notice_of(name: Str) -> Text { "Your piece from another tab is on your shelf, as “{name}”." }

// Gives a tab on the opening piece, since which she has made hers in another and closed that.
fn open_older_tab() -> BrowserTab {
  (older, newer) = (open_tab("/"), open_tab("/"))
  make_hers(newer)
  newer.close()
  older
}

test "a change in an older tab shelves the piece that it saves over, and later ones add nothing" {
  tab = open_older_tab()
  (address, code) = each(
    (none, "sunny.wild.7.753163353453.kmeibhfgeijh"),
    (some(friends_link), "fiery.wild.5.5313.hfgi"),
  )
  if address is some(it) { tab.visit(it) }
  tab.click("Wild")
  expect piece_in(tab).code() == code and tab.is_visible(notice_of("Smoky no. 1"))
  click_all(tab, ["Dreamy", "Regrow", "Undo"])
  tab.reload()
  tab.click("Regrow")
  open_tab("/").click("Regrow")
  expect shelf_names(tab) == ["Smoky no. 1"]
  tab.click("Perform Smoky no. 1")
  expect piece_in(tab).code() == her_piece
}

test "performing the routine shelves nothing, but leaving it by a change does" {
  tab = open_tab("/")
  click_all(tab, ["Keep this piece", "Add to routine: Sunny no. 1"])
  newer = open_tab("/")
  make_hers(newer)
  newer.close()
  click_all(tab, ["Perform the routine", "Back to my piece"])
  expect shelf_names(tab) == ["Sunny no. 1"]
  click_all(tab, ["Perform the routine", "Wild"])
  expect_one_piece_shown(tab)
  expect piece_in(tab).code() == "sunny.wild.7.753163353453.kmeibhfgeijh"
  expect tab.is_visible(notice_of("Smoky no. 2"))
}

test "a link that waited in its own tab shelves her latest piece, and the one that Undo has" {
  first = open_tab("/")
  first.click("Dreamy")
  second = open_tab(friends_link)
  make_hers(first)
  first.close()
  second.click("Wild")
  expect second.is_visible(notice_of("Smoky no. 2"))
  expect shelf_names(second) == ["Smoky no. 2", "Dreamy no. 1"]
  second.click("Perform Smoky no. 2")
  expect piece_in(second).code() == her_piece
}

test "going between two open tabs adds a card each time, unless they've come to the same piece" {
  (one, other) = (open_tab("/"), open_tab("/"))
  one.click("Smoky")
  other.click("Smoky")
  one.click("Dreamy")
  expect shelf_names(one).is_empty()
  other.click("Fiery")
  one.click("Undo")
  expect shelf_names(one) == ["Fiery no. 2", "Dreamy no. 1"]
}

test "another tab's piece isn't shelved if it's the opening piece, or is there already" {
  (older, newer) = (open_tab("/"), open_tab("/"))
  older.click("Dreamy")
  click_all(newer, each<List<Str>>(["Smoky", "Undo"], ["Smoky", "Keep this piece"]))
  names = shelf_names(older)
  older.click("Wild")
  expect shelf_names(older) == names and older.count(css(".toast")) == 0
}

test "a link to the other tab's piece shelves it only if she leaves it without working from it" {
  tab = open_older_tab()
  tab.visit("/?piece={her_piece}")
  (step, names) = each<(Str, List<Text>)>(("Wild", []), ("Undo", ["Smoky no. 1"]))
  tab.click(step)
  expect shelf_names(tab) == names
}

test "if the shelf can't be saved, the change goes ahead, and one warning has the piece's link" {
  tab = open_older_tab()
  tab.click("Pause")
  tab.set_storage_full(true)
  click_all(tab, ["Wild", "Dreamy"])
  expect tab.texts(css(".settings [aria-pressed=true]")).has("Wild")
  wait(1m)
  [warning] = tab.texts(css(".toast")) else panic("there should be just one")
  expect warning.starts_with("Your piece from another tab wasn’t kept, since the shelf couldn’t")
  expect warning.contains("/?piece={her_piece}") and not warning.contains("Undo")

  // The draft couldn't be saved either, so it isn't too late.
  tab.set_storage_full(false)
  tab.click("Fiery")
  expect tab.is_visible(notice_of("Smoky no. 1"))
  tab.reload()
  expect shelf_names(tab) == ["Smoky no. 1"]
}

test "that warning fits a phone" {
  tab = open_older_tab()
  tab.click("Pause")
  tab.resize(360, 740)
  tab.set_storage_full(true)
  tab.click("Wild")
  wait(1s)
  button = tab.bounding_box(css("[data-kind=warning] button"))
  expect button.x + button.width <= 360.0
}

test "a tab whose draft couldn't be saved doesn't take its earlier one for another tab's" {
  tab = open_tab("/")
  make_hers(tab)
  tab.set_storage_full(true)
  click_all(tab, ["Wild", "Dreamy"])
  tab.set_storage_full(false)
  if each(false, true) { tab.reload() }
  tab.click("Fiery")
  expect shelf_names(tab).is_empty() and tab.count(css(".toast")) == 0
}
