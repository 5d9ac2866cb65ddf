import test_tabs { BrowserTab, css, open_blank_tab, open_tab, role }
import ./helpers { DarkProjector, cards, click_all, locked_throws, numbers }
import ./stage/projector { Projector }

with test_tabs, Projector = DarkProjector {}

fn keep_two(tab: BrowserTab) {
  tab.click("Keep this piece")
  click_all(tab, ["3 balls", "Fiery", "Wild", "Keep this piece"])
}

test "a kept piece outlasts a reload, and comes back with its tune and its locks" {
  tab = open_tab("/")
  expect tab.has_text(css(".shelf"), "Nothing’s here yet.")
  tab.click("Lock beat 2")
  keep_two(tab)
  expect tab.is_disabled("It’s on your shelf")
  tab.reload()
  expect cards(tab) == ["3 balls · Fiery · Wild", "4 balls · Sunny · Lively"]
  tab.click("Perform Fiery no. 2")
  tab.click("Perform Sunny no. 1")
  expect numbers(tab) == "753163353453" and locked_throws(tab) == ["5"]
  expect tab.texts(css(".note")).join(" ") == "C E G A F C A D G B D"
  expect tab.texts(css(".current strong")) == ["753163353453"]
}

test "a card sketches its own tune, whatever is on the stage" {
  tab = open_tab("/")
  click_all(tab, ["Keep this piece", "4 beats"])
  expect tab.count(css(".perform .sketch circle")) == 11
}

test "a piece can be renamed" {
  tab = open_tab("/")
  keep_two(tab)
  tab.type("Name of 753163353453", "Sunday best")
  tab.reload()
  expect tab.is_visible("Perform Sunday best") and tab.is_visible("Perform Fiery no. 2")
}

test "a piece that's removed can be put back in its place" {
  tab = open_tab("/")
  keep_two(tab)
  tab.click("Remove Sunny no. 1")
  expect cards(tab) == ["3 balls · Fiery · Wild"]
  tab.click("Put it back")
  expect cards(tab) == ["3 balls · Fiery · Wild", "4 balls · Sunny · Lively"]
}

test "a piece that's kept again before it's put back is there just once" {
  tab = open_tab("/")
  click_all(tab, ["Keep this piece", "Remove Sunny no. 1", "Keep this piece", "Put it back"])
  expect cards(tab).size == 1
}

test "a piece that's kept again before it's put back gets its name back" {
  tab = open_tab("/")
  tab.click("Keep this piece")
  tab.type("Name of 753163353453", "Sunday best")
  click_all(tab, ["Remove Sunday best", "Keep this piece", "Put it back"])
  expect tab.value("Name of 753163353453") == "Sunday best"
}

test "whatever either tab does meanwhile, a piece is put back once, under its own name" {
  (one, other) = (open_tab("/"), open_tab("/"))
  one.click("Keep this piece")
  one.type("Name of 753163353453", "Sunday best")
  one.click("Remove Sunday best")
  meanwhile = [one, other][each(0, 1)]
  steps = each<List<Text>>(
    [],
    ["Keep this piece"],
    ["Fiery", "Keep this piece"],
    ["Keep this piece", "Fiery", "Keep this piece"],
  )
  click_all(meanwhile, steps)
  one.click("Put it back")
  for tab in [one, other] {
    expect tab.count("Perform Sunday best") == 1
    expect cards(tab).size == 1 + Int(steps.has("Fiery"))
  }
}

test "two tabs share a shelf, and neither loses the other's piece" {
  (one, other) = (open_tab("/"), open_tab("/"))
  click_all(one, ["Smoky", "Keep this piece"])
  click_all(other, ["Dreamy", "Keep this piece"])
  expect cards(one) == ["4 balls · Dreamy · Lively", "4 balls · Smoky · Lively"]
  expect cards(other) == cards(one)
}

test "a damaged piece doesn't spoil the rest of the shelf" {
  tab = open_blank_tab()
  pieces =
    `[{"code":"sunny.easy.5.5331.hhhh","name":"a"},{"code":"sunny.easy.5.5313.hhhh","name":"b"}]`
  tab.store(:local, "shelf", "\{\"pieces\":{pieces},\"count\":2}")
  tab.visit("/")
  expect cards(tab) == ["3 balls · Sunny · Easy"]
}

test "the page doesn't say that a piece is kept when there's no room for it" {
  tab = open_tab("/")
  tab.set_storage_full(true)
  tab.click("Keep this piece")
  expect tab.is_visible("Keep this piece") and tab.count(role(:alert)) > 0
  tab.set_storage_full(false)
  tab.click("Keep this piece")
  tab.reload()
  expect cards(tab) == ["4 balls · Sunny · Lively"]
}
