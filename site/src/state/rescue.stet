// Saves each change to the piece, and first shelves any piece of the user's that it would lose.
// `save_change` gives the rule, and each of its three parts follows with what it has to remember.
import storage
import widgets/toasts
import ../rules/piece { Piece, opening }
import ./drafts
import ./sharing
import ./shelf
import ./studio

pub type Cause = revision | kept_piece | undo | redo

// What was on the stage before a change. At the first step of the history, Undo is dimmed.
pub data Origin { piece: Piece, is_linked: Bool, is_first_step: Bool }

pub data Change { cause: Cause, from: Origin, to: Piece }

// Undo and Redo only go back and forth among the steps that there are.
fn Change.is_new_step(self) -> Bool { @cause is :revision | :kept_piece }

pub fn save_change(change: Change) {
  // To work on from a piece isn't to lose it, even if it was another tab that saved it.
  if change.is_new_step() { mark_as_this_tabs(change.from.piece) }

  if lost_to_kept_piece(change) is some(own) { shelve(own, :this_tab) }
  if lost_to_link(change) is some(own) { shelve(own, :this_tab) }
  if lost_from_other_tab(change) is some(other) { shelve(other, :other_tab) }

  if gives_up_link(change) { forget_link() }
  @once_kept.set("")
  drafts.save(change.to)

  // The next change may save over this one.
  mark_as_this_tabs(change.to)
}

// A page has opened with the user's own piece on the stage, or one Undo behind a link's.
pub fn note_arrival(own: Piece, is_behind_link: Bool = false) {
  if is_behind_link { @behind_link = own }

  // This tab has that piece now, whichever one saved it.
  mark_as_this_tabs(own)
}

// 1. Performing a kept piece loses the one on the stage, if that's the user's own. But one that has
// been on the shelf since it was last changed is either still there, or is being weeded out.
fn lost_to_kept_piece(change: Change) -> Piece? {
  if change.cause != :kept_piece { return none }
  Origin { piece, is_linked, .. } = change.from
  is_own = not is_linked or drafts.has(piece)
  if is_own and piece.code() != @once_kept.value { piece } else { none }
}

// The code of the piece on the stage, if it has been on the shelf since it was last changed.
live once_kept = storage.slot<Text>("kept", "", area: :session, shows_notice: false)

task note_once_kept {
  run while shelf.shows_current
  restart on studio.piece, shelf.has_failed

  if shelf.is_stored(studio.piece) { @once_kept.set(studio.piece.code()) }
}

// 2. A link's piece takes the place of the user's own once it's changed, or Redo goes back to it.
fn lost_to_link(change: Change) -> Piece? {
  is_changed = change.is_new_step() and change.from.is_linked
  is_redone = change.cause == :redo and is_back_on_own(change.from)
  if is_changed or is_redone { @behind_link } else { none }
}

// The user's own piece, for as long as the history starts with the step from it to a link's.
var behind_link: Piece? = none

fn is_back_on_own(origin: Origin) -> Bool { @behind_link is not none and origin.is_first_step }

// A new step from the user's own piece leaves Redo no way back to the link.
fn gives_up_link(change: Change) -> Bool {
  change.is_new_step() and not change.from.is_linked and is_back_on_own(change.from)
}

pub fn forget_link() { @behind_link = none }

// 3. Every change saves over the draft that the tabs share, which loses it if it's another tab's.
fn lost_from_other_tab(change: Change) -> Piece? {
  shared = try drafts.shared()
  if shared.code() == @this_tabs.value or shared == change.to { none } else { shared }
}

// The code that the shared draft had when it was last this tab's. The tab's own draft can't stand
// in for this, since one of the two may have failed to save.
live this_tabs = storage.slot<Text>("base", "", area: :session, shows_notice: false)

// Marks the shared draft, if it's this piece.
fn mark_as_this_tabs(piece: Piece) {
  if drafts.shared() == piece { @this_tabs.set(piece.code()) }
}

table Source | description: Str {
  this_tab   | "Your own piece"
  other_tab  | "Your piece from another tab"
}

fn shelve(piece: Piece, source: Source) {
  if piece == opening() or shelf.is_stored(piece) { return }
  name = shelf.keep(piece)
  if shelf.has_failed { return warn_unkept(piece, source) }
  toasts.show("{source.description} is on your shelf, as “{name}”.", kind: :success)
}

// The pieces that a warning has said are still in Undo, which has to stay true.
pub var promised_to_undo = List<Piece>()

// Each change tries another tab's piece again, and one warning with its link is enough.
var last_given_as_link: Piece? = none

// The change goes ahead even so, and the warning says where else the piece is to be had.
fn warn_unkept(piece: Piece, source: Source) {
  var way_back = "Undo still has it."
  match source {
    :this_tab => @promised_to_undo.push(piece)
    :other_tab => {
      if @last_given_as_link == piece { return }
      @last_given_as_link = piece
      way_back = "Here’s its link: {sharing.link_to(piece)}"
    }
  }

  warning = "{source.description} wasn’t kept, since the shelf couldn’t be saved. {way_back}"
  toasts.show(warning, kind: :warning, duration: 0s)
}
