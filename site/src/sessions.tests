// Random sessions, in which the locks have to hold, and the stage, the score and the sound to
// agree.
import random
import test_tabs { BrowserTab, css, open_tab, role, wait }
import ./helpers {
  DarkProjector, QuietSpeaker, click_if_offered, expect_one_piece_shown, heard, last_scene,
  piece_in,
}
import ./rules/keyboard { Key }
import ./rules/mood { Mood }
import ./rules/pattern { Balls, Highest, Length }
import ./rules/piece { Piece, Tempo }
import ./sound/speaker { Speaker }
import ./stage/projector { Projector }
import ./stage/scene { Scene }

with test_tabs, Projector = DarkProjector {}, Speaker = QuietSpeaker {}

type Step =
  | regrow
  | mutate
  | aim(place: u8, key: Key)
  | start(place: u8)
  | balls(Balls)
  | highest(Highest)
  | length(Length)
  | classic(u8)
  | mood(Mood)
  | tempo(Tempo)
  | play_or_pause
  | mute_or_not
  | lock(place: u8)
  | undo
  | redo

// Each step comes with how many frames to watch after it, which is often too few for her to settle.
type Frames = Int where 0 <= it <= 15
type Session = List<(Step, Frames)> where it.size <= 6

const classics = ["441", "531", "51", "7531", "97531"]

fn perform(tab: BrowserTab, step: Step) {
  length = piece_in(tab).pattern.length()
  match step {
    :regrow => click_if_offered(tab, "Regrow")
    :mutate => click_if_offered(tab, css(".offer:first-of-type"))
    :aim(place, key) => {
      tab.click(css(".throws li:nth-child({Int(place) % length + 1}) .throw"))
      click_if_offered(tab, css(".keys button:nth-child({key + 1})"))
      tab.click("Done")
    }
    :start(place) => {
      tab.click(css(".throws li:nth-child({Int(place) % length + 1}) .throw"))
      click_if_offered(tab, "Start here")
      tab.click("Done")
    }
    :balls(balls) => click_if_offered(tab, balls.with_noun("ball", "balls"))
    :highest(highest) => click_if_offered(tab, "Throws up to {highest}")
    :length(beats) => click_if_offered(tab, "{beats} beats")
    :classic(place) => tab.click(classics[Int(place) % classics.size])
    :mood(mood) => tab.click(mood.label)
    :tempo(tempo) => tab.click(tempo.label)
    :play_or_pause => tab.press("p")
    :mute_or_not => tab.press("s")
    :lock(place) => tab.click("Lock beat {Int(place) % length + 1}")
    :undo => click_if_offered(tab, "Undo")
    :redo => click_if_offered(tab, "Redo")
  }
}

// Each locked throw's slot, height and key.
fn locks_of(piece: Piece) -> List<(Int, Int, Int)> {
  var locks = List<(Int, Int, Int)>()
  for slot, throw in piece.pattern.throws {
    if throw.is_locked { locks.push((slot, throw.beats, throw.key)) }
  }

  locks
}

fn tick_of(scene: Scene) -> Int { (2.0 * scene.time).floor().to_int_clamped() }

// A time that's a hair short of a tick can round up to it, so such a frame may be on either side.
fn is_on_tick(scene: Scene) -> Bool { F64(tick_of(scene)) == 2.0 * scene.time }

fn expect_fair_throw(scene: Scene, piece: Piece, beat: Int) {
  made = scene.flights.filter(it => it.thrown == beat).map(it => (it.beats, it.key))
  expect made.size <= 1 and made.all(((beats, _)) => beats <= piece.pattern.highest)
  throw = piece.pattern.throws[beat % piece.pattern.length()]
  if throw.is_locked {
    expect made == if throw.beats == 0 { [] } else { [(throw.beats, throw.key)] }
  }
}

// Checks each throw that the stage shows, and that just the strikes that it shows are heard.
fn watch(tab: BrowserTab, frames: Int) {
  (piece, is_aloud) = (piece_in(tab), tab.is_visible("Mute"))
  (first_scene, first_note) = (Projector.show.calls.size, Speaker.play.calls.size)
  var tick = tick_of(last_scene()), struck = List<Text>()
  wait(100ms * frames)
  if is_on_tick(last_scene()) { wait(100ms) }
  for call in Projector.show.calls[first_scene..] {
    scene = call.args.scene
    expect scene.flights.size == piece.pattern.balls
    while tick < tick_of(scene) and not is_on_tick(scene) {
      tick += 1
      if tick % 2 == 0 { expect_fair_throw(scene, piece, tick / 2) }
      for flight in scene.flights {
        if flight.strike_tick() == tick { struck.push(scene.mood.note_name(flight.key)) }
      }
    }
  }

  expect heard()[first_note..] == if is_aloud { struck } else { [] }
}

// Once she has settled, what's heard is the tune in the score, over and over.
fn expect_written_tune(tab: BrowserTab) {
  tab.click("Wild")
  if tab.is_visible("Hear the tune") { tab.click("Hear the tune") }
  if tab.is_visible(role(:button, "Play")) { tab.click("Play") }
  watch(tab, 42)
  first_note = Speaker.play.calls.size
  watch(tab, 38)
  tune = tab.name_of(css(".roll")).strip_prefix("The tune:")?.trim() else panic("it has a label")
  played = heard()[first_note..].join(", ")
  expect played.size >= tune.size and "{tune}, ".repeat(6).contains(played)
}

fn open_with_locks() -> BrowserTab {
  tab = open_tab("/?piece=sunny.wild.7.753163353453.KmeiBhfGeijh")
  tab.set_frame_rate(10)
  tab.click("Hear the tune")
  tab
}

fn expect_agreement(tab: BrowserTab, session: [(Step, Frames)]) {
  for (step, frames) in session {
    (before, notes, time) = (piece_in(tab), Speaker.play.calls.size, last_scene().time)
    perform(tab, step)
    if step is not (:lock(_) | :undo | :redo) { expect locks_of(piece_in(tab)) == locks_of(before) }
    expect Speaker.play.calls.size == notes and last_scene().time == time
    expect_one_piece_shown(tab)
    watch(tab, frames)
  }
}

test "whatever is done, the locks hold and the stage, the score and the sound agree" (
  session: Session,
) {
  expect_agreement(open_with_locks(), session)
}

// Generated sessions are short, and seldom regrow twice running.
test "they agree through long sessions of quick changes" {
  set_time_limit(120s)
  var rng = random.new(each(0..6))
  session = List.filled_by(24, _ => {
    step: Step = match rng.below(12) {
      0 => :mutate
      1 => :aim(u8(rng.below(16)), rng.below(15))
      2 => :lock(u8(rng.below(16)))
      3 => :length(4 + 2 * rng.below(7))
      4 => :highest(5 + rng.below(5))
      5 => :mood(Mood.all[rng.below(6)])
      6 => :undo
      else => :regrow
    }

    (step, Frames(rng.below(16)))
  })

  tab = open_with_locks()
  expect_agreement(tab, session)
  expect_written_tune(tab)
}

// The sessions above begin with locks, which rule out most starts.
test "they agree when the loop is started elsewhere, again and again" {
  set_time_limit(120s)
  var rng = random.new(each(0..3))
  session = List.filled_by(12, turn => {
    step: Step = if turn % 4 == 3 { :regrow } else { :start(u8(1 + rng.below(11))) }
    (step, Frames(rng.below(16)))
  })

  tab = open_with_locks()
  tab.click("Unlock all")
  expect_agreement(tab, session)
  expect_written_tune(tab)
}
