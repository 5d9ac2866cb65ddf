// Random sessions in two tabs, whose routine has to agree with a plain list, and with each stage.
import random { Rng }
import test_tabs { BrowserTab, open_tab, wait }
import ./helpers {
  DarkProjector, act_names, click_if_offered, numbers, open_with_shelf, performed, piece_in,
  written,
}
import ./rules/samples { show_of }
import ./stage/projector { Projector }

with test_tabs, Projector = DarkProjector {}

// G has four balls, and the others three.
const letters = ["A", "B", "D", "F", "G"]

data Desk { tab: BrowserTab, is_routine_on: Bool = false }
data Entry { letter: Text, loops: Int }

fn take_step(edit desk: Desk, edit model: List<Entry>, edit rng: Rng) {
  (tab, place) = (desk.tab, rng.below(max(model.size, 1)))
  match rng.below(12) {
    0..=3 => {
      letter = letters[rng.below(letters.size)]
      tab.click("Add to routine: {letter}")
      if model.size < 6 and model.all(it => (it.letter == "G") == (letter == "G")) {
        model.push(Entry { letter, loops: 2 })
      }
    }
    4..=5 if not model.is_empty() =>
      tab.click("Remove act {place + 1}, {model.remove(place).letter}")
    6 if not model.is_empty() => {
      model[place].loops = 1 + rng.below(4)
      tab.click("{model[place].loops.with_noun("loop", "loops")} of act {place + 1}")
    }
    7..=9 => {
      click_if_offered(tab, "Perform the routine")
      desk.is_routine_on = true
    }
    else => {
      way_back = ["Back to my piece", "Regrow", "Perform B", "reload"][rng.below(4)]
      if way_back == "reload" { tab.reload() } else { click_if_offered(tab, way_back) }
      desk.is_routine_on = false
    }
  }
}

test "whatever two tabs do, they have one routine, and each stage has what it should" {
  set_time_limit(120s)
  var rng = random.new(each(0..3))
  var desks = [Desk { tab: open_with_shelf(letters.join(" ")) }, Desk { tab: open_tab("/") }]
  var model = List<Entry>()
  for desk in desks { desk.tab.set_frame_rate(4) }
  for _ in 0..30 {
    take_step(edit desks[rng.below(2)], edit model, edit rng)
    wait(500ms)
    words = model.map(it => "{it.letter}{it.loops}").join(" ")
    wanted = if model.is_empty() { "" } else { show_of(words).numbers() }
    for edit desk in desks {
      if model.is_empty() { desk.is_routine_on = false }
      expect act_names(desk.tab) == model.map(it => it.letter) and written(desk.tab) == wanted
      expect (performed(desk.tab), numbers(desk.tab))
        == if desk.is_routine_on {
          (wanted, "")
        } else {
          ("", piece_in(desk.tab).pattern.numbers())
        }
    }
  }
}
