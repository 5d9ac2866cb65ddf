// What the page tests share.
import test_tabs { BrowserTab, css, open_blank_tab }
import ./rules/keyboard { Beats, Key }
import ./rules/mood { Mood }
import ./rules/piece { Piece }
import ./rules/samples { code_of }
import ./rules/tune { notes }
import ./sound/speaker { Speaker }
import ./stage/projector { Projector }
import ./stage/scene { Scene }

pub data DarkProjector {}

pub DarkProjector is Projector {
  fn show(self, _scene: Scene) {}
}

pub fn last_scene() -> Scene {
  Projector.show.calls.last()?.args.scene else panic("nothing has been shown")
}

pub data QuietSpeaker {}

pub QuietSpeaker is Speaker {
  fn wake(self) -> Bool { true }
  fn play(self, _mood: Mood, _key: Key, _beats: Beats, _struck_at: F64) {}
}

pub fn click_all(tab: BrowserTab, targets: [Str]) {
  for target in targets { tab.click(target) }
}

pub fn click_if_offered(tab: BrowserTab, target: Str) {
  if tab.count(target) == 1 and tab.is_enabled(target) { tab.click(target) }
}

// The throws in the score.
pub fn numbers(tab: BrowserTab) -> Text { tab.texts(css(".throw")).join("") }

pub fn locked_throws(tab: BrowserTab) -> List<Text> { tab.texts(css(".locked .throw")) }

// The throws on the stage's bunting.
pub fn shown_numbers() -> Text { last_scene().numbers.map(number => "{number}").join("") }

// The names of all the notes that have been played.
pub fn heard() -> List<Text> {
  Speaker.play.calls.map(call => call.args.mood.note_name(call.args.key))
}

// The piece that a reload would show. It's in the address until it's changed, and then in the
// draft.
pub fn piece_in(tab: BrowserTab) -> Piece {
  (address, draft) = (tab.address(), tab.stored(:session, "draft") else "")
  code = address.strip_prefix("/?piece=") else draft
  Piece.from_code(code) else panic("{code} isn't a piece")
}

// Presses Link, and gives what it copied, without the site's name.
pub fn copied_address(tab: BrowserTab) -> Text {
  tab.click("Copy a link")
  (_, query) = (tab.copied() else "").cut('?')
  "/?{query else ""}"
}

// The code in the link to the piece that's on the stage.
pub fn copied_code(tab: BrowserTab) -> Text { copied_address(tab).replace("/?piece=", "") }

// The score, the stage and what's saved are all of the same piece.
pub fn expect_one_piece_shown(tab: BrowserTab) {
  piece = piece_in(tab)
  (pattern, mood) = (piece.pattern, piece.mood)
  expect numbers(tab) == pattern.numbers() and shown_numbers() == pattern.numbers()
  expect last_scene().mood == mood and last_scene().flights.size == pattern.balls
  expect locked_throws(tab)
    == pattern.throws.filter(throw => throw.is_locked).map(throw => "{throw.beats}")
  expect tab.texts(css(".note")) == notes(pattern).map(note => mood.letter(note.key))
}

// Opens the page with some of the sample pieces on the shelf, each named by its letter.
pub fn open_with_shelf(letters: Str, browser: Str = "tab") -> BrowserTab {
  tab = open_blank_tab(browser: browser)
  fill_shelf(tab, letters)
  tab.visit("/")
  tab
}

pub fn fill_shelf(tab: BrowserTab, letters: Str) {
  pieces = letters.words().list().map(it => "\{\"code\":\"{code_of(it)}\",\"name\":\"{it}\"}")
  tab.store(:local, "shelf", "\{\"pieces\":[{pieces.join(",")}],\"count\":{pieces.size}}")
}

// What each card on the shelf says of its piece, such as "4 balls · Sunny · Lively".
pub fn cards(tab: BrowserTab) -> List<Text> { tab.texts(css(".perform small")) }

pub fn shelf_names(tab: BrowserTab) -> List<Text> {
  List.filled_by(tab.count(css(".shelf li")), place => {
    tab.value(css(".shelf li:nth-child({place + 1}) input"))
  })
}

// Adds acts such as "A2 B1", which is two loops of A and then one of B.
pub fn add_acts(tab: BrowserTab, words: Str) {
  for word in words.words() {
    tab.click("Add to routine: {word[..1]}")
    loops = Int(word[1] - '0').with_noun("loop", "loops")
    tab.click("{loops} of act {tab.count(css(".routine .act"))}")
  }
}

// Lifts an act by its handle, and puts it down after these arrow keys.
pub fn move_act(tab: BrowserTab, name: Str, arrows: [Str]) {
  tab.press_in("Move {name}", "space")
  for arrow in arrows { tab.press(arrow) }
  tab.press("space")
}

pub fn act_names(tab: BrowserTab) -> List<Text> { tab.texts(css(".routine h3")) }

// The routine as its panel writes it out.
pub fn written(tab: BrowserTab) -> Text { tab.texts(css(".routine .digits")).join(" ") }

// The routine as it's written in the score's place, or "" if it isn't on the stage.
pub fn performed(tab: BrowserTab) -> Text { tab.texts(css(".playbill .digits")).join(" ") }

// The slot of the throw that's marked there.
pub fn marked_slot(tab: BrowserTab) -> Int {
  expect tab.count(css("[aria-current=true]")) == 1
  before = [
    "li:has(~ li [aria-current=true]) .digits span",
    ".passage:has(~ .passage [aria-current=true]) .digits span",
    ".digits span:has(~ [aria-current=true])",
  ]
  before.sum(it => tab.count(css(".playbill {it}")))
}

// Builds a routine such as "A2 B1", and puts it on the stage with the sound on.
pub fn open_performing(words: Str) -> BrowserTab {
  tab = open_with_shelf(Set.of(words.words().list().map(word => "{word[..1]}")).keys().join(" "))
  tab.set_frame_rate(12)
  add_acts(tab, words)
  click_all(tab, ["Hear the tune", "Perform the routine"])
  tab
}
