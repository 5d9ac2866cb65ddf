// The pieces that have been kept in this browser.
import json { Json }
import storage
import widgets/toasts
import ../rules/piece { Piece }
import ./studio

pub data Kept { key code: Text, name: Text }
Kept is Json

// The newest comes first. `count` never goes down, so that no two pieces are given one name.
data Shelf { pieces: List<Kept> = [], count: Int = 0 }
Shelf is Json

fn Shelf.has(self, code: Str) -> Bool { @pieces.any(kept => kept.code == code) }

const storage_key = "shelf"
live saved = storage.slot(storage_key, Shelf {})

pub live pieces = @saved.value.pieces
pub live has_failed = @saved.has_failed

pub live shows_current = @saved.value.has(studio.piece.code())

// A slot goes on showing a change that it couldn't save, and that piece isn't safe yet.
pub live has_current = not @saved.has_failed and @shows_current

pub fn keep_current() { _ = keep(studio.piece) }

// Gives the name that the piece has on the shelf.
pub fn keep(piece: Piece) -> Text {
  (code, mood) = (piece.code(), piece.mood)
  @saved.change(shelf => {
    if shelf.pieces.first_where(kept => kept.code == code) is some(kept) { return kept.name }
    shelf.count += 1
    name = "{mood.label} no. {shelf.count}"
    shelf.pieces.insert(0, Kept { code, name })
    name
  })
}

// Whether a reload would find it on the shelf. Once a save has failed, the slot can't tell.
pub fn is_stored(piece: Piece) -> Bool {
  text = Storage.get(:local, storage_key) else return false
  json.try_decode<Shelf>(text)?.has(piece.code()) == true
}

pub fn rename(code: Str, name: Str) {
  @saved.change(shelf => {
    for edit kept in shelf.pieces {
      if kept.code == code { kept.name = name }
    }
  })
}

pub action remove(kept: Kept) {
  overlap if running

  place = @pieces.find_where(other => other.code == kept.code) else return
  @saved.change(shelf => shelf.pieces.retain(other => other.code != kept.code))
  if not await toasts.show_with_button("Removed “{kept.name}”.", "Put it back") { return }
  @saved.change(shelf => {
    // It may have been kept again meanwhile, under a name that she didn't choose.
    shelf.pieces.retain(other => other.code != kept.code)
    shelf.pieces.insert(min(place, shelf.pieces.size), kept)
  })
}
