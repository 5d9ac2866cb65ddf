// Performing a kept piece never costs her the one that she was working on.
import test_tabs { BrowserTab, css, open_tab, wait }
import ../helpers { DarkProjector, click_all, locked_throws, piece_in, shelf_names }
import ../stage/projector { Projector }
import ./common { her_piece, make_hers }

with test_tabs, Projector = DarkProjector {}

// The opening piece is on the shelf as "Sunny no. 1", and hers is on the stage.
fn open_beside_kept() -> BrowserTab {
  tab = open_tab("/")
  tab.click("Keep this piece")
  make_hers(tab)
  tab
}

test "performing a kept piece puts hers on the shelf, once, and she can still weed it" {
  tab = open_beside_kept()
  tab.click("Perform Sunny no. 1")
  expect tab.is_visible("Your own piece is on your shelf, as “Smoky no. 2”.")
  tab.reload()
  click_all(tab, ["Perform Smoky no. 2", "Perform Sunny no. 1", "Perform Smoky no. 2"])
  expect shelf_names(tab) == ["Smoky no. 2", "Sunny no. 1"] and piece_in(tab).code() == her_piece
  click_all(tab, ["Remove Smoky no. 2", "Perform Sunny no. 1"])
  expect shelf_names(tab) == ["Sunny no. 1"]
}

test "a piece that she removed stays off the shelf until she has changed it" {
  tab = open_beside_kept()
  click_all(tab, ["Wild", "Keep this piece", "Lively", "Keep this piece"])
  remover = [tab, open_tab("/")][each(0, 1)]
  click_all(remover, ["Remove Smoky no. 3", "Remove Smoky no. 2"])
  if each(false, true) { tab.reload() }
  changes = each<List<Str>>([], ["Easy"], ["Easy", "Lively"])
  click_all(tab, changes + ["Perform Sunny no. 1"])
  expect shelf_names(tab)
    == if changes.is_empty() { ["Sunny no. 1"] } else { ["Smoky no. 4", "Sunny no. 1"] }
}

test "Undo and Redo count as changing a piece that she removed" {
  tab = open_beside_kept()
  click_all(tab, ["Keep this piece", "Remove Smoky no. 2", "Undo", "Redo", "Perform Sunny no. 1"])
  expect shelf_names(tab) == ["Smoky no. 3", "Sunny no. 1"]
}

test "hers is shelved even if she's looking at it through its own link" {
  tab = open_beside_kept()
  tab.visit("/?piece={her_piece}")
  tab.click("Perform Sunny no. 1")
  expect shelf_names(tab) == ["Smoky no. 2", "Sunny no. 1"]
}

test "if the shelf can't be saved, the kept piece is performed, and Undo has hers" {
  tab = open_beside_kept()
  tab.click("Pause")
  tab.set_storage_full(true)
  tab.click("Perform Sunny no. 1")
  expect tab.count(css(".locked .throw")) == 0
  wait(1m)
  expect tab.is_visible(
    "Your own piece wasn’t kept, since the shelf couldn’t be saved. Undo still has it."
  )
  tab.click("Undo")
  expect locked_throws(tab) == ["5"]
}
