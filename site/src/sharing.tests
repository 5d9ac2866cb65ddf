// Taking what's on the stage away as numbers, a link or a sound file, and opening a link.
import test_tabs { css, open_blank_tab, open_tab }
import ./helpers {
  DarkProjector, add_acts, click_all, copied_address, locked_throws, numbers, open_with_shelf,
}
import ./stage/projector { Projector }

with test_tabs, Projector = DarkProjector {}

test "the pattern is copied as a juggler would write it" {
  tab = open_tab("/")
  tab.click("Copy the pattern")
  expect tab.copied() == "753163353453" and tab.is_visible("Copied the pattern.")
}

test "a link opens the same piece for a friend" {
  tab = open_tab("/")
  click_all(tab, ["Lock beat 2", "Fiery"])
  address = copied_address(tab)
  expect address == "/?piece=fiery.lively.7.753163353453.kMeibhfgeijh"
  friend = open_tab(address, browser: "friend")
  expect friend.name_of(css(".roll")) == tab.name_of(css(".roll"))
  expect locked_throws(friend) == ["5"] and friend.is_disabled("Undo")

  // What she then does to it isn't lost to the link when she reloads.
  friend.click("Regrow")
  grown = numbers(friend)
  friend.reload()
  expect numbers(friend) == grown
}

test "a link to a pattern that can't be juggled is refused" {
  tab = open_tab("/?piece=sunny.easy.5.5331.hhhh")
  expect tab.is_visible("That link is damaged, so its piece couldn’t be opened.")
  expect numbers(tab) == "753163353453" and tab.address() == "/"
}

test "a piece with no bounces says that it has no tune" {
  tab = open_tab("/?piece=sunny.easy.5.2011.hhhh")
  expect tab.has_text(css(".roll"), "No throw is high enough to bounce, so there’s no tune.")
}

test "the sound that's downloaded is that of the piece on the stage" {
  tab = open_tab("/")
  click_all(tab, ["Wild", "Smoky", "Download the sound"])
  [file] = tab.downloads() else panic("there should be one file")
  expect file.name == "jugglers-piano-753163353453-smoky.wav"

  // Three loops take eight seconds at this tempo, and the last note rings for two more.
  expect file.body.starts_with("RIFF") and file.body.size == 44 + 10 * 44100 * 4
}

test "the pattern and the sound are the routine's, just while it's on the stage" {
  tab = open_with_shelf("A B")
  add_acts(tab, "A2 B2")
  click_all(tab, ["Perform the routine", "Copy the pattern", "Download the sound"])
  expect tab.copied() == "3333 3333 34 5151 5151 23"
  click_all(tab, ["Back to my piece", "Copy the pattern", "Download the sound"])
  expect tab.copied() == "753163353453"
  [routine, piece] = tab.downloads() else panic("there should be two files")
  expect piece.name == "jugglers-piano-753163353453-sunny.wav"

  // Two rounds of six seconds, and two more for the last note.
  expect routine.name == "jugglers-piano-routine.wav" and routine.body.size == 44 + 14 * 44100 * 4
}
