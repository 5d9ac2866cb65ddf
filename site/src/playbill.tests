// The written routine, at its longest and on the smallest screens.
import test_tabs { BrowserTab, css, open_blank_tab, wait }
import ./helpers { DarkProjector, add_acts, fill_shelf, marked_slot }
import ./rules/routine { Act, Routine }
import ./rules/samples { routine_of }
import ./stage/projector { Projector }

with test_tabs, Projector = DarkProjector {}

const longest = "H4 I4 H4 I4 H4 I4"
const mark = "[aria-current=true]"

fn open_at(width: Int, height: Int, address: Str) -> BrowserTab {
  tab = open_blank_tab()
  tab.resize(width, height)
  fill_shelf(tab, "H I")
  tab.visit(address)
  tab.set_frame_rate(10)
  tab
}

fn expect_mark_in_sight(tab: BrowserTab, width: Int, height: Int) {
  (it, frame) = (tab.bounding_box(css(mark)), tab.bounding_box(css(".playbill")))
  stage = tab.bounding_box(css("canvas"))
  expect max(frame.x, 0.0) <= it.x and it.x + it.width <= min(frame.x + frame.width, F64(width))
  expect max(frame.y, stage.y + stage.height) <= it.y and stage.y >= -1.0
  expect it.y + it.height <= min(frame.y + frame.height, F64(height))
}

test "the longest routine is written out, and a phone is taken to its first throw" {
  tab = open_at(360, 740, "/")
  add_acts(tab, longest)
  tab.click("Perform the routine")
  expect tab.texts(css(".caption p")) == ["396 beats · 297 seconds"]
  expect tab.texts(css(".playbill .bridge .digits")) == ["78", "67", "78", "67", "78", "67"]
  expect not tab.overflows_horizontally(css("html"))
  expect_mark_in_sight(tab, 360, 740)
  for button in ["Hear the tune", "Back to my piece"] {
    expect 0.0 <= tab.bounding_box(button).y <= 500.0
  }
}

test "its marked throw stays in sight, to the end and round again" {
  set_time_limit(120s)
  (width, height) = each((360, 740), (1280, 800))

  // At the fastest tempo there are fewer frames to wait for, and nine beats take two seconds.
  tab = open_at(width, height, "/?routine={routine_of(longest).code().replace("study", "wild")}")
  wait(150ms)
  for beat in 0..410 by 9 {
    expect marked_slot(tab) == beat % 396
    expect_mark_in_sight(tab, width, height)
    wait(2s)
  }
}

test "on a phone the mark stays with the stage, and doesn't pull the page back as it moves" {
  tab = open_at(360, 740, "/?routine={routine_of(longest).code()}")
  tab.scroll_by(css(".workshop .regrow"), 0.0, 700.0)
  wait(1s)
  shelf = tab.bounding_box(css(".shelf"))
  wait(20s)
  expect_mark_in_sight(tab, 360, 740)
  expect tab.bounding_box(css(".shelf")) == shelf and tab.bounding_box(css("h1")).y < -300.0
}

test "long names fit the smallest phone, or one on its side, with the stage and the mark" {
  (width, height) = each((320, 568), (740, 360))
  var routine = Routine()
  for act in routine_of("H1 I1").acts { routine.insert(Act { ..act, name: "W".repeat(40) }) }
  tab = open_at(width, height, "/?routine={routine.code()}")
  tab.click("Perform the routine")
  wait(1s)
  expect not tab.overflows_horizontally(css("html"))
  expect_mark_in_sight(tab, width, height)
}

test "the keyboard is taken to the routine as it begins, and is a Tab from the way back" {
  tab = open_at(1280, 800, "/")
  tab.press_in("Add to routine: H", "enter")
  tab.press_in("Perform the routine", "enter")
  tab.press("tab")
  expect tab.is_focused("Back to my piece")
  tab.press("enter")
  expect tab.is_focused(css(".inspector"))
}
