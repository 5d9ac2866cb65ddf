// Random sessions, with a ledger of the pieces that she has made and hasn't herself given up. Each
// of those would outlast closing the browser, and nothing else is shelved unless she asks.
import random { Rng }
import test_tabs { BrowserTab, css, open_tab }
import ./helpers { DarkProjector, click_if_offered, piece_in, shelf_names }
import ./rules/piece { opening }
import ./rules/samples { code_of }
import ./stage/projector { Projector }

with test_tabs, Projector = DarkProjector {}

type Step = regrow | undo | redo | keep | perform | remove | reload | link | go_home

const steps: List<Step> = Step.all + [:regrow, :regrow, :regrow, :perform, :perform]

fn take_step(tab: BrowserTab, step: Step, owed: [Text], edit rng: Rng) {
  card = ".shelf li:nth-child({1 + rng.below(max(shelf_names(tab).size, 1))})"
  match step {
    :regrow => tab.click("Regrow")
    :undo => click_if_offered(tab, "Undo")
    :redo => click_if_offered(tab, "Redo")
    :keep => tab.press("k")
    :perform => click_if_offered(tab, css("{card} .perform"))
    :remove => click_if_offered(tab, css("{card} .icon"))
    :reload => tab.reload()
    :link => {
      // It's a friend's, or one to her own latest piece.
      code = if rng.below(2) == 0 and owed.last() is some(latest) { latest } else { code_of("C") }
      tab.visit("/?piece={code}")
    }
    :go_home => tab.visit("/")
  }
}

fn is_shelved(tab: BrowserTab, code: Str) -> Bool {
  (tab.stored(:local, "shelf") else "").contains("\"{code}\"")
}

test "whatever she does, no piece of hers is lost, and none is shelved without need" {
  set_time_limit(120s)
  var rng = random.new(each(0..4))
  var owed = List<Text>()
  tab = open_tab("/")
  tab.click("Keep this piece")
  for _ in 0..40 {
    step = steps[rng.below(steps.size)]
    (before, was_link, names) = (piece_in(tab).code(), tab.address() != "/", shelf_names(tab))
    shelved = owed.filter(code => is_shelved(tab, code))
    take_step(tab, step, owed, edit rng)

    after = piece_in(tab).code()
    if step is :regrow | :undo | :redo and after != before {
      // She gives up the piece that she changes, but not one whose link she only looked at.
      if not (was_link and step == :undo) { owed.retain(code => code != before) }
      if after != opening().code() { owed.push(after) }
    } else if step == :remove {
      owed.retain(code => is_shelved(tab, code) or not shelved.has(code))
    }

    expect owed.filter(code => not is_shelved(tab, code) and tab.stored(:local, "draft") != code)
      == []
    for name in shelf_names(tab) {
      if names.has(name) or step == :keep { continue }
      expect step is :perform | :redo or (was_link and step == :regrow)
      expect tab.has_text(css(".toasts"), "is on your shelf, as “{name}”.")
    }
  }
}
