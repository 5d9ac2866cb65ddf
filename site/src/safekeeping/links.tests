// Trying out a friend's link never costs her the piece that she was working on.
import test_tabs { BrowserTab, css, open_blank_tab, open_tab, wait }
import ../helpers { DarkProjector, cards, click_all, locked_throws, numbers, piece_in, shelf_names }
import ../stage/projector { Projector }
import ./common { Move, Step, friends_link, her_piece, make_hers, make_move }

with test_tabs, Projector = DarkProjector {}

const kept_notice = "Your own piece is on your shelf, as “Smoky no. 1”."

const lost_notice =
  "Your own piece wasn’t kept, since the shelf couldn’t be saved. Undo still has it."

test "opening a link doesn't lose the piece that was on the stage" {
  tab = open_tab("/")
  tab.click("Regrow")
  own = numbers(tab)
  tab.visit("/?piece=sunny.easy.5.5313.hhhh")
  expect numbers(tab) == "5313"
  expect tab.is_visible("Opened a shared piece. Undo brings back your own.")
  tab.click("Undo")
  expect numbers(tab) == own
}

test "Undo still brings back her own piece after a link's page is reloaded" {
  tab = open_tab("/")
  tab.click("Regrow")
  own = numbers(tab)
  tab.visit("/?piece=sunny.easy.5.5313.hhhh")
  tab.reload()
  expect numbers(tab) == "5313" and tab.is_enabled("Undo")
  tab.click("Undo")
  expect numbers(tab) == own
}

test "a link that opens in another tab doesn't take the place of her own piece" {
  tab = open_tab("/")
  tab.click("Regrow")
  own = numbers(tab)
  open_tab("/?piece=sunny.easy.5.5313.hhhh").close()
  tab.reload()
  expect numbers(tab) == own and numbers(open_tab("/")) == own
}

test "changing a friend's piece puts hers on the shelf, whole, and says so" {
  tab = open_tab("/")
  make_hers(tab)
  tab.visit(friends_link)
  expect cards(tab).is_empty()
  tab.click("Study")
  expect tab.is_visible("Perform Smoky no. 1") and tab.is_visible(kept_notice)
  tab.click("Wild")
  tab.reload()
  expect numbers(tab) == "5313" and piece_in(tab).code() == "fiery.wild.5.5313.hfgi"
  expect cards(tab) == ["4 balls · Smoky · Lively"]
  tab.click("Perform Smoky no. 1")
  expect piece_in(tab).code() == her_piece and locked_throws(tab) == ["5"]
}

fn open_link_over(own: Str, address: Str = friends_link) -> BrowserTab {
  tab = open_blank_tab()
  tab.store(:local, "draft", own)
  tab.visit(address)
  tab
}

test "every way to change a friend's piece puts hers on the shelf" {
  tab = open_link_over(her_piece, address: "/?piece=fiery.easy.5.5313.hFgi")
  steps = each<List<Text>>(
    ["Dreamy"],
    ["Regrow"],
    ["4 balls"],
    ["Throws up to 6"],
    ["8 beats"],
    ["Lock beat 1"],
    ["Unlock all"],
    ["Beat 1: 5", "Aim at D♭5"],
    [css(".offer:first-of-type")],
    ["531"],
    ["Undo", "Redo"],
  )
  click_all(tab, steps)
  expect tab.is_visible(kept_notice) and cards(tab).size == 1
  tab.click("Perform Smoky no. 1")
  expect piece_in(tab).code() == her_piece
}

type Session = List<Step> where it.size <= 7

// She performs the oldest card and removes the newest, and reopens a tab where it was.
fn move_for(tab: BrowserTab, step: Step) -> Move {
  match step {
    :change => Move { step, button: if piece_in(tab).tempo == :study { "Wild" } else { "Study" } }
    :perform => Move { step, card: cards(tab).size }
    :visit => Move { step, address: friends_link }
    :reopen => Move { step, address: tab.address() }
    else => Move { step }
  }
}

// Hers is the only Smoky piece in these sessions.
fn copies_of_hers(tab: BrowserTab) -> Int { cards(tab).count(card => card.contains("Smoky")) }

fn is_hers_the_draft(tab: BrowserTab) -> Bool { tab.stored(:local, "draft") == her_piece }

// Hers goes on the shelf just when something takes its place, and she keeps only the other pieces.
fn expect_hers_safe(session: [Step]) {
  var tab = open_link_over(her_piece)
  for step in session {
    (was_draft, copies) = (is_hers_the_draft(tab), copies_of_hers(tab))
    (shown, was_link) = (piece_in(tab), tab.address() != "/")
    if shown.code() == her_piece and step is :change | :keep | :perform { continue }
    move = move_for(tab, step)
    make_move(edit tab, move)
    if was_draft and not is_hers_the_draft(tab) and (was_link or step == :redo) {
      expect copies_of_hers(tab) == 1
    } else if was_draft and step != :remove {
      expect copies_of_hers(tab) == copies
    }
  }
}

test "whatever she does with a link, her piece is shelved just when it's replaced" (
  session: Session,
) {
  set_time_limit(120s)
  expect_hers_safe(session)
}

test "if she leaves the link and comes back by Redo, hers is shelved even a second time" {
  expect_hers_safe([:change, :undo, :undo, :remove, :redo])
}

test "opening a piece from the shelf in place of a link puts hers there too" {
  tab = open_link_over(her_piece)
  click_all(tab, ["Dreamy", "Keep this piece", "Remove Smoky no. 1", "Undo", "Undo"])
  tab.visit(friends_link)
  tab.click("Perform Dreamy no. 2")
  expect tab.is_visible("Your own piece is on your shelf, as “Smoky no. 3”.")
  expect cards(tab) == ["4 balls · Smoky · Lively", "3 balls · Dreamy · Easy"]
}

test "a link shelves hers even if she has removed it from the shelf" {
  tab = open_tab("/")
  make_hers(tab)
  click_all(tab, ["Keep this piece", "Remove Smoky no. 1"])
  tab.visit(friends_link)
  tab.click("Wild")
  expect shelf_names(tab) == ["Smoky no. 2"]
  expect tab.is_visible("Your own piece is on your shelf, as “Smoky no. 2”.")
}

test "nothing is added if she goes straight back, or if hers is on the shelf already" {
  tab = open_tab("/")
  tab.click("Smoky")
  own = piece_in(tab)
  tab.visit(friends_link)
  tab.click("Undo")
  expect piece_in(tab) == own and cards(tab).is_empty()
  tab.click("Keep this piece")
  tab.visit(friends_link)
  tab.click("Study")
  expect cards(tab).size == 1 and not tab.is_visible(kept_notice)
}

test "nothing is added if hers is the opening piece, or the linked one, or she has none" {
  tab = open_tab(each("/", friends_link))
  if each(false, true) { tab.store(:session, "draft", "fiery.easy.5.5313.hfgi") }
  tab.visit(friends_link)
  tab.click("Study")
  expect piece_in(tab).tempo == :study and cards(tab).is_empty()
}

test "nothing is added while she only watches, or once she's back at work on her own" {
  tab = open_link_over(her_piece)
  click_all(tab, ["Pause", "Beat 1: 5", "Easy", "Copy a link"])
  tab.reload()
  click_all(tab, ["Undo", "Regrow", "Undo", "Redo"])
  expect cards(tab).is_empty()
}

test "two tabs that each change a link shelve her piece once, and the first change once" {
  (one, other) = (open_link_over(her_piece), open_tab(friends_link))
  one.click("Study")
  other.click("Wild")
  expect cards(one) == ["3 balls · Fiery · Study", "4 balls · Smoky · Lively"]
  expect cards(other) == cards(one)
}

test "if the shelf can't be saved, the change goes ahead, and she's told that Undo has hers" {
  tab = open_link_over(her_piece)
  tab.set_storage_full(true)
  tab.click("Study")
  expect tab.texts(css(".settings [aria-pressed=true]")).has("Study")
  expect not tab.is_visible(kept_notice)
  tab.click("Pause")
  wait(1m)
  expect tab.is_visible(lost_notice)
  for _ in 0..2 { tab.click("Undo") }
  expect numbers(tab) == "753163353453" and locked_throws(tab) == ["5"]

  // The card that the failed save left on the shelf doesn't pass for a kept piece.
  tab.set_storage_full(false)
  tab.click("Redo")
  expect tab.is_visible(kept_notice)
  tab.reload()
  expect cards(tab) == ["4 balls · Smoky · Lively"]
}

test "a full shelf gives no warning about a piece that's safely on it" {
  tab = open_link_over(her_piece)
  click_all(tab, ["Undo", "Keep this piece"])
  tab.visit(friends_link)
  tab.set_storage_full(true)
  click_all(tab, ["Keep this piece", "Study"])
  expect not tab.is_visible(lost_notice)
}

test "on a phone, the notice of a failed save doesn't cover the warning about her piece" {
  tab = open_link_over(her_piece)
  tab.click("Pause")
  wait(10s)
  tab.resize(360, 740)
  tab.set_storage_full(true)
  tab.click("Study")
  wait(1s)
  warning = tab.bounding_box(css("[data-kind=warning]"))
  notice = tab.bounding_box(css("#notices"))
  expect warning.y >= 0.0 and warning.y + warning.height <= notice.y and notice.height > 0.0
}
