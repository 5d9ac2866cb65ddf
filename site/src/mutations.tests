import test_tabs { BrowserTab, css, open_tab }
import ./helpers { DarkProjector, click_all, numbers }
import ./stage/projector { Projector }

with test_tabs, Projector = DarkProjector {}

// Turns through every page of offers.
fn all_offers(tab: BrowserTab) -> List<Text> {
  var seen = tab.texts(css(".offer .numbers"))
  while tab.is_enabled("Show others") {
    tab.click("Show others")
    page = tab.texts(css(".offer .numbers"))
    if seen.has(page[0]) { break }
    seen.extend(page)
  }

  seen.sorted()
}

test "every mutation is counted, and comes up once" {
  tab = open_tab("/")
  expect tab.texts(css(".count")) == ["31 possible"]
  offers = all_offers(tab)
  expect offers.size == 31 and Set.of(offers).size == 31
}

test "the same loop begun at another point is neither offered nor counted" {
  (code, wanted) = each<(Text, List<Text>)>(
    // 4112 also plays one B4 every four beats.
    ("sunny.lively.5.5111.gigi", ["2411", "3131"]),
    // 7302 is the same two notes, a beat and a half later.
    ("wistful.easy.7.7401.jjgi", ["2451", "4404", "5601", "6411", "7131"]),
    // 4000 is the same note, but 0004 is another, and the other two have none.
    ("sunny.lively.4.3001.gigi", ["0004", "1201", "2011"]),
  )
  tab = open_tab("/?piece={code}")
  expect all_offers(tab) == wanted and tab.texts(css(".count")) == ["{wanted.size} possible"]
}

test "picking a throw offers just its mutations, and taking one changes the tune" {
  tab = open_tab("/")
  tab.click("Beat 1: 7")
  expect tab.is_visible("Mutate beat 1")
  expect all_offers(tab) == ["453463353453", "555163353453", "663163353453"]
  offer = css(".offer", showing: "Beats 1 and 2 ")
  expect tab.texts(css(".offer[aria-label$='663163353453'] .numbers .changed")) == ["6", "6"]
  tab.click(offer)
  expect numbers(tab) == "663163353453"
  expect tab.texts(css(".note")).join(" ") == "C E G F A C A D G B D"
  tab.click("Undo")
  expect numbers(tab) == "753163353453"
}

test "an offer sketches the tune that it would leave" {
  tab = open_tab("/")
  tab.click("Beat 1: 7")
  dots = ".offer[aria-label$='663163353453'] circle"
  expect tab.count(css(dots)) == 11 and tab.count(css("{dots}.changed")) == 2

  // F5 comes on the 8th of 24 ticks, and A5 on the 10th.
  expect tab.count(css("{dots}.changed[cx='40'][cy='8']")) == 1
  expect tab.count(css("{dots}.changed[cx='50'][cy='4']")) == 1
}

test "no offer disturbs a locked throw" {
  tab = open_tab("/")
  for beat in [1, 5] { tab.click("Lock beat {beat}") }
  offers = all_offers(tab)
  expect offers.size == 24 and offers.all(offer => offer[0] == '7' and offer[4] == '6')
  tab.click("Beat 5: 6")
  expect tab.count(css(".offer")) == 0
  expect tab.is_visible("This throw is locked, so no mutation touches it.")
}

test "with no room to mutate, the page says what to do" {
  tab = open_tab("/")
  tab.click("Throws up to 4")
  expect tab.texts(css(".count")) == ["0 possible"] and tab.is_disabled("Show others")
  expect tab.is_visible("No trade can change this tune. Try a higher throw, or regrow.")
}

test "when locks leave no mutation, the page says so, of the loop and of a free throw" {
  tab = open_tab("/?piece=sunny.lively.5.5313.HFGi")
  expect tab.texts(css(".count")) == ["0 possible"]
  expect tab.is_visible("No trade can change the tune around these locks. Try unlocking a throw.")
  tab.click("Beat 4: 3")
  expect tab.is_visible("This throw has no landing to trade that would change the tune.")
}

test "a throw that's picked is let go when the loop becomes too short for it" {
  tab = open_tab("/")
  tab.click("Beat 12: 3")
  tab.click("8 beats")
  expect tab.is_visible("Mutate")
  tab.click("16 beats")
  tab.click(css(".throws li:last-child .throw"))
  expect tab.is_visible("Mutate beat 16")
  tab.click("Undo")
  expect tab.is_visible("Mutate")
  click_all(tab, ["Undo", "Beat 12: 3", "Redo"])
  expect tab.is_visible("Mutate")
}
