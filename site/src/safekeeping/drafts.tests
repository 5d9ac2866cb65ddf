// The piece that she's working on outlasts reloads, links and whatever happens in another tab.
import random
import test_tabs { BrowserTab, css, open_blank_tab, open_tab }
import ../helpers { DarkProjector, click_all, numbers }
import ../stage/projector { Projector }
import ./common { Move, make_move }

with test_tabs, Projector = DarkProjector {}

test "the piece on the stage outlasts a reload" {
  tab = open_tab("/")
  click_all(tab, ["Regrow", "Smoky"])
  (throws, tune) = (numbers(tab), tab.name_of(css(".roll")))
  tab.reload()
  expect numbers(tab) == throws and tab.name_of(css(".roll")) == tune
}

test "a draft that can't be read gives way to the opening piece" {
  tab = open_blank_tab()
  tab.store(:local, "draft", "sunny.easy.5.5331.hhhh")
  tab.visit("/")
  expect numbers(tab) == "753163353453"
}

const moves = [
  Move { step: :change },
  Move { step: :undo },
  Move { step: :reload },
  Move { step: :visit, address: "/?piece=sunny.easy.5.5313.hhhh" },
  Move { step: :visit, address: "/?piece=smoky.easy.5.4444.efgh" },
  // This link is damaged.
  Move { step: :visit, address: "/?piece=sunny.easy.5.5331.hhhh" },
  Move { step: :visit, address: "/" },
  Move { step: :reopen },
]

// `own` is the piece that she last made in this tab, or else the one that it opened on.
data Desk { tab: BrowserTab, own: Text }

fn shown(tab: BrowserTab) -> Text { "{numbers(tab)}. {tab.name_of(css(".roll"))}" }

fn open_desk() -> Desk {
  tab = open_tab("/")
  Desk { tab, own: shown(tab) }
}

// Each move is made in the second of two tabs, or else the first.
fn expect_nothing_lost(session: [(Bool, Move)]) {
  var desks = [open_desk(), open_desk()]
  var latest = desks[0].own
  for (is_second, move) in session {
    edit desk = desks[Int(is_second)]
    before = shown(desk.tab)
    if move.step == :undo and before == desk.own and desk.tab.is_disabled("Undo") { continue }
    make_move(edit desk.tab, move)
    after = shown(desk.tab)
    match move.step {
      :change | :undo => {
        if move.step == :undo and before != desk.own { expect after == desk.own }
        (desk.own, latest) = (after, after)
      }
      :reload => expect after == before
      :visit if move.address == "/" => expect after == desk.own
      :reopen => {
        expect after == latest
        desk.own = after
      }
      else => {}
    }
  }

  for desk in desks {
    desk.tab.visit("/")
    expect shown(desk.tab) == desk.own
  }

  expect open_desk().own == latest
}

// Loading a page is slow, so there are a few long sessions in place of many generated ones.
test "each tab keeps its own piece, and a new tab has the last one that she changed" {
  set_time_limit(120s)
  var rng = random.new(each(0..5))
  expect_nothing_lost(List.filled_by(30, _ => (rng.below(2) == 1, moves[rng.below(moves.size)])))
}

test "a change in one tab leaves the other's piece alone" {
  expect_nothing_lost([(false, Move { step: :change })])
}
