// The pieces that have been kept in this browser.
import json { Json }
import storage
import widgets/toasts
import ../rules/piece { Piece }
import ./studio

pub data Kept { key code: Text, name: Text }
Kept is Json

// The newest comes first. `count` never goes down, so that no two pieces are given one name.
data Shelf { pieces: List<Kept> = [], count: Int = 0 }
Shelf is Json

fn Shelf.has(self, code: Str) -> Bool { @pieces.any(kept => kept.code == code) }

const storage_key = "shelf"
live saved = storage.slot(storage_key, Shelf {})

pub live pieces = @saved.value.pieces
pub live has_failed = @saved.has_failed

// A slot goes on showing a change that it couldn't save, and that piece isn't safe yet.
pub live has_current = not @saved.has_failed and @saved.value.has(studio.piece.code())

pub fn keep_current() { _ = keep(studio.piece) }

// Gives the name that the piece has on the shelf.
fn keep(piece: Piece) -> Text {
  (code, mood) = (piece.code(), piece.mood)
  @saved.change(shelf => {
    if shelf.pieces.first_where(kept => kept.code == code) is some(kept) { return kept.name }
    shelf.count += 1
    name = "{mood.label} no. {shelf.count}"
    shelf.pieces.insert(0, Kept { code, name })
    name
  })
}

// Keeps her own piece for her, since a friend's is about to take its place. Returns false if
// the shelf couldn't be saved.
pub fn rescue(own: Piece) -> Bool {
  if stored()?.has(own.code()) == true { return true }
  name = keep(own)
  if @saved.has_failed {
    toasts.show(
      "Your own piece wasn’t kept, since the shelf couldn’t be saved. Undo still has it.",
      kind: :warning,
      duration: 0s,
    )
  } else {
    toasts.show("Your own piece is on your shelf, as “{name}”.", kind: :success)
  }

  not @saved.has_failed
}

// The shelf that a reload would find. Once a save has failed, the slot can't tell what that is.
fn stored() -> Shelf? { json.try_decode<Shelf>(try Storage.get(:local, storage_key)) }

pub fn rename(code: Str, name: Str) {
  @saved.change(shelf => {
    for edit kept in shelf.pieces {
      if kept.code == code { kept.name = name }
    }
  })
}

pub action remove(kept: Kept) {
  overlap if running

  place = @pieces.find_where(other => other.code == kept.code) else return
  @saved.change(shelf => shelf.pieces.retain(other => other.code != kept.code))
  if not await toasts.show_with_button("Removed “{kept.name}”.", "Put it back") { return }
  @saved.change(shelf => {
    // It may have been kept again meanwhile, under a name that she didn't choose.
    shelf.pieces.retain(other => other.code != kept.code)
    shelf.pieces.insert(min(place, shelf.pieces.size), kept)
  })
}
