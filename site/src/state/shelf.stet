// The pieces that have been kept in this browser.
import json { Json }
import storage
import widgets/toasts
import ./studio

pub data Kept { key code: Text, name: Text }
Kept is Json

// The newest comes first. `count` never goes down, so that no two pieces are given one name.
data Shelf { pieces: List<Kept> = [], count: Int = 0 }
Shelf is Json

fn Shelf.has(self, code: Str) -> Bool { @pieces.any(kept => kept.code == code) }

live saved = storage.slot("shelf", Shelf {})

pub live pieces = @saved.value.pieces

// A slot goes on showing a change that it couldn't save, and that piece isn't safe yet.
pub live has_current = not @saved.has_failed and @saved.value.has(studio.piece.code())

pub fn keep_current() {
  (code, mood) = (studio.piece.code(), studio.piece.mood)
  @saved.change(shelf => {
    if shelf.has(code) { return }
    shelf.count += 1
    shelf.pieces.insert(0, Kept { code, name: "{mood.label} no. {shelf.count}" })
  })
}

pub fn rename(code: Str, name: Str) {
  @saved.change(shelf => {
    for edit kept in shelf.pieces {
      if kept.code == code { kept.name = name }
    }
  })
}

pub action remove(kept: Kept) {
  overlap if running

  place = @pieces.find_where(other => other.code == kept.code) else return
  @saved.change(shelf => shelf.pieces.retain(other => other.code != kept.code))
  if not await toasts.show_with_button("Removed “{kept.name}”.", "Put it back") { return }
  @saved.change(shelf => {
    // It may have been kept again meanwhile, under a name that she didn't choose.
    shelf.pieces.retain(other => other.code != kept.code)
    shelf.pieces.insert(min(place, shelf.pieces.size), kept)
  })
}
