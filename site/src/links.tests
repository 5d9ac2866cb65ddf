// Trying out a friend's link never costs her the piece that she was working on.
import test_tabs { BrowserTab, css, open_blank_tab, open_tab }
import ./helpers { DarkProjector, click_if_offered, numbers, piece_in }
import ./stage/projector { Projector }

with test_tabs, Projector = DarkProjector {}

const link = "/?piece=smoky.easy.5.5313.hfgi"

// The opening piece, made Dreamy and with beat 2 locked.
const hers = "dreamy.lively.7.753163353453.kMeibhfgeijh"
const kept_notice = "Your own piece is on your shelf, as “Dreamy no. 1”."

fn cards(tab: BrowserTab) -> List<Text> { tab.texts(css(".perform small")) }

test "changing a friend's piece puts hers on the shelf, whole, and says so" {
  tab = open_tab("/")
  for step in ["Dreamy", "Lock beat 2"] { tab.click(step) }
  tab.visit(link)
  expect cards(tab).is_empty()
  tab.click("Study")
  expect tab.is_visible("Perform Dreamy no. 1") and tab.is_visible(kept_notice)
  tab.click("Wild")
  tab.reload()
  expect numbers(tab) == "5313" and piece_in(tab).code() == "smoky.wild.5.5313.hfgi"
  expect cards(tab) == ["4 balls · Dreamy · Lively"]
  tab.click("Perform Dreamy no. 1")
  expect piece_in(tab).code() == hers and tab.texts(css(".locked .throw")) == ["5"]
}

fn open_link_over(own: Str, address: Str = link) -> BrowserTab {
  tab = open_blank_tab()
  tab.store(:local, "draft", own)
  tab.visit(address)
  tab
}

test "every way to change a friend's piece puts hers on the shelf" {
  tab = open_link_over(hers, address: "/?piece=smoky.easy.5.5313.hFgi")
  steps = each<List<Text>>(
    ["Fiery"],
    ["Regrow"],
    ["4 balls"],
    ["Throws up to 6"],
    ["8 beats"],
    ["Lock beat 1"],
    ["Unlock all"],
    ["Beat 1: 5", "Aim at D5"],
    [css(".offer:first-of-type")],
    ["531"],
    ["Undo", "Redo"],
  )
  for step in steps { tab.click(step) }
  expect tab.is_visible(kept_notice) and cards(tab).size == 1
  tab.click("Perform Dreamy no. 1")
  expect piece_in(tab).code() == hers
}

type Step = change | undo | redo | keep | perform | remove | reload | follow_link | new_tab
type Session = List<Step> where it.size <= 7

// Hers is the only Dreamy piece in these sessions.
fn copies_of_hers(tab: BrowserTab) -> Int { cards(tab).count(card => card.contains("Dreamy")) }

fn is_hers_the_draft(tab: BrowserTab) -> Bool { tab.stored(:local, "draft") == hers }

// Hers goes on the shelf just when something takes its place, and she keeps only the other pieces.
fn expect_hers_safe(session: [Step]) {
  var tab = open_link_over(hers)
  for step in session {
    (was_draft, copies) = (is_hers_the_draft(tab), copies_of_hers(tab))
    (shown, was_link) = (piece_in(tab), tab.address() != "/")
    if shown.code() == hers and step is :change | :keep | :perform { continue }
    match step {
      :change => tab.click(if shown.tempo == :study { "Wild" } else { "Study" })
      :undo => click_if_offered(tab, "Undo")
      :redo => click_if_offered(tab, "Redo")
      :keep => tab.press("k")
      :perform => click_if_offered(tab, css(".shelf li:last-child .perform"))
      :remove => click_if_offered(tab, css(".shelf li:first-child .icon"))
      :reload => tab.reload()
      :follow_link => tab.visit(link)
      :new_tab => {
        tab.close()
        tab = open_tab(if was_link { link } else { "/" })
      }
    }

    if was_draft and not is_hers_the_draft(tab) and (was_link or step == :redo) {
      expect copies_of_hers(tab) == 1
    } else if was_draft and step != :remove {
      expect copies_of_hers(tab) == copies
    }
  }
}

test "whatever she does with a link, her piece is shelved just when it's replaced" (
  session: Session,
) {
  set_time_limit(120s)
  expect_hers_safe(session)
}
