// The piece that's being worked on, and each way to change it.
import random
import router
import extra/undo
import widgets/toasts
import ../rules/composer { compose }
import ../rules/growth { Recipe, recipe_of }
import ../rules/keyboard { Key }
import ../rules/mood { Mood }
import ../rules/notation { read_pattern }
import ../rules/pattern { Swap, keeps_locks }
import ../rules/piece { Piece, Tempo, opening }

pub var piece = linked_piece() else draft() else opening()
pub live pattern = @piece.pattern
pub live recipe = recipe_of(@pattern)

pub live has_locks = @pattern.throws.any(throw => throw.is_locked)

// The slot of the throw that's being looked at.
pub var selected: Int? = none
pub live selection = @selected.map(slot => (slot, @pattern.throws[slot]))

var history = undo.History<Piece>.new()
pub live can_undo = @history.can_undo()
pub live can_redo = @history.can_redo()

fn linked_piece() -> Piece? { Piece.from_code(try router.query("piece")) }

// What was on the stage when the page was last open.
fn draft() -> Piece? { Piece.from_code(try Storage.get(:local, "draft")) }

task keep_draft {
  restart on @piece

  if router.query("piece") is not none { settle_link() }

  // The draft is only a convenience, so a failure isn't worth a notice at every change.
  _ = Storage.set(:local, "draft", @piece.code())
}

// A link is taken out of the address once it's been opened, or a reload would undo later changes.
fn settle_link() {
  if linked_piece() is none {
    toasts.show("That link is damaged, so its piece couldn’t be opened.", kind: :error)
  } else if draft() is some(earlier) and earlier != @piece {
    @history.record(earlier)
    toasts.show("Opened a shared piece. Undo brings back your own.")
  }

  router.replace("/")
}

// Puts another piece on the stage, with its own locks in place of this one's.
pub fn open(take other: Piece) { change_to(other) }

// Changes the piece around its locks. Each caller has to prove that it does.
fn revise(take next: Piece) {
  proved require keeps_locks(@piece.pattern.throws, next.pattern.throws)

  change_to(next)
}

fn change_to(take next: Piece) {
  if next != @piece { @history.record(replace(edit @piece, next)) }
  drop_lost_selection()
}

pub fn step_back() {
  @history.undo(edit @piece)
  drop_lost_selection()
}

pub fn step_forward() {
  @history.redo(edit @piece)
  drop_lost_selection()
}

fn drop_lost_selection() {
  if @selected is some(slot) and slot >= @pattern.length() { @selected = none }
}

pub fn toggle_selected(slot: Int) {
  @selected = if @selected == slot { none } else { slot }
}

pub fn toggle_lock(slot: Int) {
  var next = @piece
  next.pattern.toggle_lock(slot)
  change_to(next)
}

pub fn aim(slot: Int, key: Key) {
  var next = @piece
  next.pattern.aim(slot, key)
  revise(next)
}

pub fn unlock_all() {
  var next = @piece
  for slot, throw in @pattern.throws {
    if throw.is_locked { next.pattern.toggle_lock(slot) }
  }

  change_to(next)
}

pub fn set_mood(mood: Mood) { revise(Piece { ..@piece, mood }) }
pub fn set_tempo(tempo: Tempo) { revise(Piece { ..@piece, tempo }) }

pub fn mutate(swap: Swap) {
  if @pattern.can_swap(swap) { revise(Piece { ..@piece, pattern: @pattern.swapped(swap) }) }
}

pub fn regrow() { grow(@recipe) }

pub fn grow(wanted: Recipe) {
  var rng = fresh_rng()
  grown = growth.regrow(@pattern, wanted, edit rng) else return
  revise(Piece { ..@piece, pattern: grown })
}

// Takes up a pattern that has been typed, and gives it a tune. It fails with a Mistake.
pub fn adopt(text: Str) {
  var rng = fresh_rng()
  revise(Piece { ..@piece, pattern: compose(read_pattern(text, @pattern), edit rng) })
}

fn fresh_rng() -> random.Rng { random.new(Random.below(1 << 40)) }
