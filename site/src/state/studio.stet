// The piece that's being worked on, and each way to change it. Each change is saved by `rescue`.
import random
import router
import extra/undo
import widgets/toasts
import ../rules/composer { compose }
import ../rules/growth { Recipe, recipe_of }
import ../rules/keyboard { Key }
import ../rules/mood { Mood }
import ../rules/notation { read_pattern }
import ../rules/pattern { Swap, keeps_locks }
import ../rules/piece { Piece, Tempo, opening }
import ./drafts
import ./program
import ./rescue { Cause, Change, Origin }

pub var piece = first_piece()
pub live pattern = @piece.pattern
pub live recipe = recipe_of(@pattern)

pub live has_locks = @pattern.throws.any(throw => throw.is_locked)

// The slot of the throw that's being looked at.
pub var selected: Int? = none
pub live selection = @selected.map(slot => (slot, @pattern.throws[slot]))

var history = undo.History<Piece>.new()
pub live can_undo = @history.can_undo()
pub live can_redo = @history.can_redo()

fn linked_piece() -> Piece? { Piece.from_code(try router.query("piece")) }

fn first_piece() -> Piece { linked_piece() else drafts.own() else opening() }

// After Back or Forward, a browser may show a page just as it was left, though the user has worked
// on in another since.
task follow_draft {
  arrive()
  loop {
    await Window.wait_for(["pageshow"])
    if drafts.look_again() { start_over() }
  }
}

// A linked piece stays in the address, and out of the drafts, until it's changed.
fn arrive() {
  if linked_piece() is none {
    if router.query("piece") is not none {
      toasts.show("That link is damaged, so its piece couldn’t be opened.", kind: :error)
      router.replace("/")
    }

    drafts.save_for_tab(@piece)
    rescue.note_arrival(@piece)
  } else if drafts.own() is some(own) and own != @piece {
    @history.record(own)
    rescue.note_arrival(own, is_behind_link: true)
    toasts.show("Opened a shared piece. Undo brings back your own.")
  }
}

fn start_over() {
  @piece = first_piece()
  @selected = none
  @history.clear()
  rescue.forget_link()
  for promised in rescue.promised_to_undo { @history.record(promised) }
  arrive()
}

// Puts a kept piece on the stage, with its own locks in place of this one's.
pub fn open(take kept: Piece) {
  program.back_to_piece()
  change_to(kept, cause: :kept_piece)
}

// Changes the piece around its locks. Each caller has to prove that it does.
fn revise(take next: Piece) {
  proved require keeps_locks(@piece.pattern.throws, next.pattern.throws)

  change_to(next)
}

fn change_to(take next: Piece, cause: Cause = :revision) {
  if next == @piece { return }
  from = origin()
  @history.record(replace(edit @piece, next))
  settle_change(cause, from)
}

pub fn step_back() {
  from = origin()
  if @history.undo(edit @piece) { settle_change(:undo, from) }
}

pub fn step_forward() {
  from = origin()
  if @history.redo(edit @piece) { settle_change(:redo, from) }
}

fn origin() -> Origin {
  Origin { piece: @piece, is_linked: linked_piece() is not none, is_first_step: not @can_undo }
}

fn settle_change(cause: Cause, take from: Origin) {
  program.back_to_piece()
  if @selected is some(slot) and slot >= @pattern.length() { @selected = none }
  rescue.save_change(Change { cause, from, to: @piece })

  // With the link still in the address, a reload would undo the change.
  if router.query("piece") is not none { router.replace("/") }
}

pub fn toggle_selected(slot: Int) {
  @selected = if @selected == slot { none } else { slot }
}

pub fn toggle_lock(slot: Int) {
  var next = @pattern
  next.toggle_lock(slot)
  change_to(@piece.with_pattern(next))
}

pub fn aim(slot: Int, key: Key) {
  var next = @pattern
  next.aim(slot, key)
  revise(@piece.with_pattern(next))
}

pub fn unlock_all() {
  var next = @pattern
  for slot, throw in @pattern.throws {
    if throw.is_locked { next.toggle_lock(slot) }
  }

  change_to(@piece.with_pattern(next))
}

pub fn set_mood(mood: Mood) { revise(Piece(@pattern, mood, @piece.tempo)) }
pub fn set_tempo(tempo: Tempo) { revise(Piece(@pattern, @piece.mood, tempo)) }

pub fn mutate(swap: Swap) {
  if @pattern.can_swap(swap) { revise(@piece.with_pattern(@pattern.swapped(swap))) }
}

// Turns the loop so that the throw in `slot` is on its first beat, where it's picked.
pub fn start_on(slot: Int) {
  if not @pattern.can_start_on(slot) { return }
  turned = @pattern.started_on(slot)
  var moved = List<Text>()
  for place, throw in turned.throws {
    if throw.key != @pattern.throw_on(slot + place).key { moved.push("{place + 1}") }
  }

  revise(@piece.with_pattern(turned))
  @selected = 0
  if not moved.is_empty() { toasts.show(out_of_reach(moved)) }
}

fn out_of_reach(beats: [Text]) -> Text {
  if beats is [only] {
    return "Beat {only} can’t reach its key from the other hand, so it takes the nearest."
  }

  last = beats.size - 1
  "Beats {beats[..last].join(", ")} and {beats[last]} can’t reach their keys from the other hand, "
    + "so they take the nearest."
}

pub fn regrow() { grow(@recipe) }

pub fn grow(wanted: Recipe) {
  var rng = fresh_rng()
  grown = growth.regrow(@pattern, wanted, edit rng) else return
  revise(@piece.with_pattern(grown))
}

// Takes up a pattern that has been typed, and gives it a tune. It fails with a Mistake.
pub fn adopt(text: Str) {
  var rng = fresh_rng()
  revise(@piece.with_pattern(compose(read_pattern(text, @pattern), edit rng)))
}

// This is enough that two regrowings are never likely to share a seed.
const seed_count = 1 << 40

fn fresh_rng() -> random.Rng { random.new(Random.below(seed_count)) }
