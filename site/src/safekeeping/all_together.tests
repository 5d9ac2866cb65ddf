// Links, kept pieces and tabs in one random session, with a ledger of the pieces that she has made
// and hasn't herself given up. Each of those would outlast closing every tab, and nothing is
// shelved unasked without cause.
import random { Rng }
import test_tabs { BrowserTab, css, open_tab }
import ../helpers { DarkProjector, piece_in, shelf_names }
import ../rules/piece { opening }
import ../rules/samples { code_of }
import ../stage/projector { Projector }
import ./common { Move, make_move }

with test_tabs, Projector = DarkProjector {}

// Making a piece and performing one are the likeliest.
const moves = [
  Move { step: :change },
  Move { step: :undo },
  Move { step: :redo },
  Move { step: :keep },
  Move { step: :perform },
  Move { step: :remove },
  Move { step: :reload },
  Move { step: :visit, address: "/?piece={code_of("C")}" },
  Move { step: :visit, address: "/" },
  Move { step: :reopen },
  Move { step: :change },
  Move { step: :change },
  Move { step: :change },
  Move { step: :perform },
  Move { step: :perform },
]

// Half the time, a link is to her own latest piece in place of a friend's.
fn draw_move(tab: BrowserTab, owed: [Text], edit rng: Rng) -> Move {
  var move = moves[rng.below(moves.size)]
  move.card = 1 + rng.below(max(shelf_names(tab).size, 1))
  if move.address != "/" and rng.below(2) == 0 and owed.last() is some(latest) {
    move.address = "/?piece={latest}"
  }

  move
}

fn is_shelved(tab: BrowserTab, code: Str) -> Bool {
  (tab.stored(:local, "shelf") else "").contains("\"{code}\"")
}

fn shared_draft(tab: BrowserTab) -> Text? { tab.stored(:local, "draft") }

fn expect_ledger_kept(tab_count: Int, seed: Int) {
  var rng = random.new(seed)
  var tabs = List.filled_by(tab_count, _ => open_tab("/"))
  var owed = List<Text>(), last_saver = 0
  tabs[0].click("Keep this piece")
  for _ in 0..40 {
    place = rng.below(tab_count)
    edit tab = tabs[place]
    move = draw_move(tab, owed, edit rng)
    step = move.step
    (before, was_link, names) = (piece_in(tab).code(), tab.address() != "/", shelf_names(tab))
    shelved = owed.filter(code => is_shelved(tab, code))
    is_behind = last_saver != place and (was_link or shared_draft(tab) != before)
    make_move(edit tab, move)

    after = piece_in(tab).code()
    is_change = step is :change | :undo | :redo | :perform and after != before
    if is_change { last_saver = place }
    if is_change and step != :perform {
      // She gives up the piece that she changes, but not one whose link she only looked at.
      if not (was_link and step == :undo) { owed.retain(code => code != before) }
      if after != opening().code() { owed.push(after) }
    } else if step == :remove {
      owed.retain(code => is_shelved(tab, code) or not shelved.has(code))
    }

    expect owed.filter(code => not is_shelved(tab, code) and shared_draft(tab) != code) == []
    for name in shelf_names(tab) {
      if names.has(name) or step == :keep { continue }
      expect is_change and (is_behind or step is :perform | :redo or (was_link and step == :change))
      expect tab.has_text(css(".toasts"), "is on your shelf, as “{name}”.")
    }
  }
}

test "whatever she does in one tab, no piece of hers is lost, and none is shelved without need" {
  set_time_limit(120s)
  expect_ledger_kept(1, each(0..4))
}

test "as she goes between tabs and closes them, no piece is lost, or shelved without need" {
  set_time_limit(120s)
  expect_ledger_kept(each(2, 3), each(0..3))
}
