// What the page tests share.
import test_tabs { BrowserTab, css }
import ./rules/keyboard { Beats, Key }
import ./rules/mood { Mood }
import ./sound/speaker { Speaker }
import ./stage/projector { Projector }
import ./stage/scene { Scene }

pub data DarkProjector {}

pub DarkProjector is Projector {
  fn show(self, _scene: Scene) {}
}

pub fn last_scene() -> Scene {
  Projector.show.calls.last()?.args.scene else panic("nothing has been shown")
}

pub data QuietSpeaker {}

pub QuietSpeaker is Speaker {
  fn wake(self) -> Bool { true }
  fn play(self, _mood: Mood, _key: Key, _beats: Beats, _struck_at: F64) {}
}

// The throws in the score.
pub fn numbers(tab: BrowserTab) -> Text { tab.texts(css(".throw")).join("") }

// The throws on the stage's bunting.
pub fn shown_numbers() -> Text { last_scene().numbers.map(number => "{number}").join("") }

// The names of all the notes that have been played.
pub fn heard() -> List<Text> {
  Speaker.play.calls.map(call => call.args.mood.note_name(call.args.key))
}
