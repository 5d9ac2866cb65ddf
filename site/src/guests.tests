// A routine's link performs it for a friend, and leaves all that's theirs alone.
import test_tabs { BrowserTab, css, open_tab, wait }
import ./helpers {
  DarkProjector, QuietSpeaker, act_names, add_acts, click_all, copied_address,
  expect_one_piece_shown, heard, marked_slot, open_performing, open_with_shelf, performed, piece_in,
  written,
}
import ./rules/samples { code_of, routine_of }
import ./sound/speaker { Speaker }
import ./stage/projector { Projector }

with test_tabs, Projector = DarkProjector {}, Speaker = QuietSpeaker {}

fn link() -> Text { "/?routine={routine_of("A1 D1").code()}" }

// The friend has a changed piece, a shelf and a routine of their own.
fn open_friend() -> BrowserTab {
  friend = open_with_shelf("C G", browser: "friend")
  friend.set_frame_rate(12)
  add_acts(friend, "G2")
  click_all(friend, ["Smoky", "Lock beat 2"])
  friend
}

const friends_piece = "smoky.lively.7.753163353453.kMeibhfgeijh"

fn saved_in(tab: BrowserTab) -> List<Text?> {
  local = tab.stored_keys(:local).map(key => tab.stored(:local, key))
  local + [tab.stored(:session, "draft")]
}

test "a link performs the routine, even after a reload, and leaving it brings back their own" {
  tab = open_performing("A1 D1")
  address = copied_address(tab)
  expect tab.is_visible("Copied a link to this routine.")
  tab.close()
  friend = open_friend()
  saved = saved_in(friend)
  friend.visit(address)
  friend.reload()
  expect performed(friend) == "3333 34 5151 23" and marked_slot(friend) == 0
  expect act_names(friend) == ["A", "D"] and written(friend) == performed(friend)
  friend.click("Hear the tune")
  wait(4300ms)
  expect heard().join(" ").ends_with("C5 E5 C5 G5 F4 E♭5 E♭4 E♭5 G5")

  friend.click("Back to my piece")
  for _ in 0..2 {
    expect_one_piece_shown(friend)
    expect piece_in(friend).code() == friends_piece and written(friend) == "7171 7171"
    expect friend.texts(css(".perform strong")) == ["5313", "7171"]
    expect saved_in(friend) == saved and friend.address() == "/"
    friend.reload()
  }
}

test "a piece whose name was rubbed out is an untitled act, in its link too" {
  tab = open_tab("/")
  tab.click("Keep this piece")
  tab.type("Name of 753163353453", "")
  tab.click(css(".shelf .add"))
  expect tab.is_visible("Added “Untitled” to your routine.")
  tab.click("Perform the routine")
  address = copied_address(tab)
  expect address == "/?routine=2..sunny.lively.7.753163353453.kmeibhfgeijh"
  expect act_names(open_tab(address, browser: "friend")) == ["Untitled"]
}

test "a friend can copy the routine, but can't edit it or their own behind it" {
  friend = open_friend()
  expect friend.count(css(".routine button")) == 7
  saved = saved_in(friend)
  friend.visit(link())
  expect friend.texts(css(".routine button")) == ["Perform the routine"]
  expect friend.is_disabled("Add to routine: C") and friend.is_disabled("Undo")
  click_all(friend, ["Perform the routine", "Copy the pattern"])
  expect friend.copied() == "3333 34 5151 23" and copied_address(friend) == link()
  expect saved_in(friend) == saved
}

test "changing or opening a piece leaves the link too, and it's their own piece that's changed" {
  friend = open_friend()
  friend.visit(link())
  (step, code) =
    each(("Wild", friends_piece.replace("lively", "wild")), ("Perform C", code_of("C")))
  friend.click(step)
  expect piece_in(friend).code() == code and friend.address() == "/"
  expect performed(friend) == "" and written(friend) == "7171 7171"
  friend.click("Undo")
  expect piece_in(friend).code() == friends_piece
}

test "what they do to their own routine in another tab doesn't disturb the link's" {
  other = open_friend()
  friend = open_tab(link(), browser: "friend")
  friend.set_frame_rate(12)
  wait(1100ms)
  other.click("Remove act 1, G")
  add_acts(other, "C1")
  expect performed(friend) == "3333 34 5151 23" and marked_slot(friend) == 3
  friend.click("Back to my piece")
  expect written(friend) == "5313"
}

test "a link with no act, seven acts, five loops or two numbers of balls is damaged" {
  (a, g) = (routine_of("A2").code(), routine_of("G2").code())
  friend = open_friend()
  saved = saved_in(friend)
  friend.visit("/?routine={each("", List.filled(7, a).join("~"), "5{a[1..]}", "{a}~{g}")}")
  expect friend.is_visible("That link is damaged, so its routine couldn’t be opened.")
  expect performed(friend) == "" and written(friend) == "7171 7171"
  expect friend.address() == "/" and saved_in(friend) == saved
}

test "her routine can be performed over a linked piece, which still doesn't cost her her own" {
  friend = open_friend()
  friend.visit("{link()}&piece={code_of("B")}")
  expect performed(friend) == "" and written(friend) == "7171 7171"
  click_all(friend, ["Perform the routine", "Back to my piece", "Wild"])
  expect friend.is_visible("Your own piece is on your shelf, as “Smoky no. 3”.")
}
