import test_tabs { BrowserTab, TestColor, css, open_blank_tab, open_tab, wait }
import ./helpers { DarkProjector, click_all, expect_one_piece_shown, open_performing }
import ./rules/piece { Piece }
import ./stage/motion { ball_at, gravity_for }
import ./stage/projector { Projector }

with test_tabs

// The color at a point of the stage, in the stage's own units.
fn stage_color(tab: BrowserTab, x: F64, y: F64) -> TestColor {
  scale = tab.bounding_box(css("canvas")).width / 960.0
  tab.color_at(css("canvas"), x * scale, y * scale)
}

fn is_lit(tab: BrowserTab, key: Int) -> Bool {
  color = stage_color(tab, 480.0 + F64(key - 7) * 60.5, 514.0)
  max(color.r, max(color.g, color.b)) - min(color.r, min(color.g, color.b)) > 70
}

fn lit_keys(tab: BrowserTab) -> List<Int> {
  List.filled_by(15, key => key).filter(key => is_lit(tab, key))
}

test "the keys light up as the opening tune's balls hit them, and Pause holds them there" {
  tab = open_tab("/")
  tab.set_frame_rate(12)

  // At 200 beats a minute, G4 is struck at 0.9 seconds and A5 at 1.2.
  wait(1s)
  tab.click("Pause")
  expect lit_keys(tab) == [4]
  wait(2s)
  expect lit_keys(tab) == [4]
  tab.click("Play")
  wait(300ms)
  expect lit_keys(tab) == [4, 12]
}

test "someone who prefers less motion starts the show herself" {
  tab = open_blank_tab()
  tab.set_reduced_motion(true)
  tab.visit("/")
  expect tab.is_visible("Play")
}

test "the first frame has the first flag lit, a ball in the left hand and another on C5" {
  tab = open_blank_tab()
  tab.set_reduced_motion(true)
  tab.visit("/")
  flags = [0, 1, 11].map(slot => stage_color(tab, 254.5 + 41.0 * F64(slot) - 13.0, 45.0))
  expect flags.map(color => color.r > 200) == [true, false, false]
  (pink, teal) = (stage_color(tab, 438.0, 324.0), stage_color(tab, 482.0, 485.0))
  expect pink.r > 200 and pink.g < 120 and teal.r < 120 and teal.g > 200

  // D5 still glows from the end of the loop before.
  expect lit_keys(tab) == [7, 8]
}

test "the longest pattern fits a phone, where the stage stays in sight of the controls" {
  tab = open_blank_tab()
  tab.set_reduced_motion(true)
  tab.resize(360, 740)
  tab.visit("/")
  click_all(tab, ["16 beats", "Fiery", "Keep this piece"])
  expect not tab.overflows_horizontally(css("html"))
  tab.scroll_by(css(".mutations"), 0.0, 300.0)
  expect tab.bounding_box(css("canvas")).y == 0.0
}

test "the stage, the score and the main controls fit a laptop's first screen" {
  tab = open_blank_tab()
  tab.set_reduced_motion(true)
  tab.visit("/")
  for part in [".show", ".workshop"] {
    box = tab.bounding_box(css(part))
    expect box.y + box.height <= 800.0
  }
}

test "nothing that's done at random breaks the page" with Projector = DarkProjector {} {
  set_time_limit(120s)
  tab = open_tab("/")
  tab.set_frame_rate(4)
  tab.run_random_steps(80)
  expect_one_piece_shown(tab)
}

test "nothing that's done at random breaks the page while a routine is on the stage"
    with Projector = DarkProjector {} {
  set_time_limit(120s)
  tab = open_performing("A1 D1 F2")
  tab.set_frame_rate(4)
  tab.run_random_steps(60)
  expect tab.count(css(".score, .playbill")) == 1
}

test "all of seven balls are drawn, each in its own color and where the rules put it" {
  code = "sunny.easy.9.9757.cfhl"
  tab = open_blank_tab()
  tab.set_reduced_motion(true)
  tab.visit("/?piece={code}")
  pattern = Piece.from_code(code)?.pattern else panic("it's valid")
  flights = Performance(pattern, 0).flights
  colors = [
    (250, 91, 66), (250, 207, 66), (66, 250, 226), (250, 66, 183), (66, 152, 250), (140, 250, 66),
    (152, 66, 250),
  ]
  for ball, (red, green, blue) in colors {
    center = ball_at(flights[ball], 0.0, :sunny, gravity_for(9))
    color = stage_color(tab, center.x + 2.0, center.y + 2.0)

    // The glow of a ball nearby tints it a little.
    expect (color.r - red).abs() + (color.g - green).abs() + (color.b - blue).abs() < 20
  }
}
