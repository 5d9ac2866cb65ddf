// The piece that she's working on outlasts reloads, links and whatever happens in another tab.
import random
import test_tabs { BrowserTab, css, open_blank_tab, open_tab }
import ../helpers { DarkProjector, click_all, numbers }
import ../stage/projector { Projector }

with test_tabs, Projector = DarkProjector {}

test "the piece on the stage outlasts a reload" {
  tab = open_tab("/")
  click_all(tab, ["Regrow", "Smoky"])
  (throws, tune) = (numbers(tab), tab.name_of(css(".roll")))
  tab.reload()
  expect numbers(tab) == throws and tab.name_of(css(".roll")) == tune
}

test "a draft that can't be read gives way to the opening piece" {
  tab = open_blank_tab()
  tab.store(:local, "draft", "sunny.easy.5.5331.hhhh")
  tab.visit("/")
  expect numbers(tab) == "753163353453"
}

type Link = tower | fountain | damaged

table address(link: Link) -> Str {
  :tower    => "/?piece=sunny.easy.5.5313.hhhh"
  :fountain => "/?piece=smoky.easy.5.4444.efgh"
  :damaged  => "/?piece=sunny.easy.5.5331.hhhh"
}

type Step = regrow | undo | reload | follow(Link) | go_home | close_and_reopen

const steps: List<Step> = [
  :regrow, :undo, :reload, :follow(:tower), :follow(:fountain), :follow(:damaged), :go_home,
  :close_and_reopen,
]

// `own` is the piece that she last made in this tab, or else the one that it opened on.
data Desk { tab: BrowserTab, own: Text }

fn shown(tab: BrowserTab) -> Text { "{numbers(tab)}. {tab.name_of(css(".roll"))}" }

fn open_desk() -> Desk {
  tab = open_tab("/")
  Desk { tab, own: shown(tab) }
}

fn expect_nothing_lost(session: [(Bool, Step)]) {
  var desks = [open_desk(), open_desk()]
  var latest = desks[0].own
  for (is_second, step) in session {
    edit desk = desks[Int(is_second)]
    before = shown(desk.tab)
    match step {
      :regrow | :undo => {
        if step == :undo and before == desk.own and desk.tab.is_disabled("Undo") { continue }
        desk.tab.click(if step == :undo { "Undo" } else { "Regrow" })
        if step == :undo and before != desk.own { expect shown(desk.tab) == desk.own }
        desk.own = shown(desk.tab)
        latest = desk.own
      }
      :reload => {
        desk.tab.reload()
        expect shown(desk.tab) == before
      }
      :follow(link) => desk.tab.visit(address(link))
      :go_home => {
        desk.tab.visit("/")
        expect shown(desk.tab) == desk.own
      }
      :close_and_reopen => {
        desk.tab.close()
        desk = open_desk()
        expect desk.own == latest
      }
    }
  }

  for desk in desks {
    desk.tab.visit("/")
    expect shown(desk.tab) == desk.own
  }

  expect open_desk().own == latest
}

// Loading a page is slow, so there are a few long sessions in place of many generated ones.
test "each tab keeps its own piece, and a new tab has the last one that she changed" {
  set_time_limit(120s)
  var rng = random.new(each(0..5))
  expect_nothing_lost(List.filled_by(30, _ => (rng.below(2) == 1, steps[rng.below(steps.size)])))
}

test "a change in one tab leaves the other's piece alone" {
  expect_nothing_lost([(false, :regrow)])
}
