// Where her piece is saved. Each tab has a draft, and a new tab opens on one that they all share.
import page { StorageArea }
import storage
import ../rules/piece { Piece }

// Her own piece: this tab's, or in a new tab, the last one that she changed.
pub fn own() -> Piece? { read(:session) else read(:local) }

// What that was when this page last looked at it or saved it.
var seen = own()

// Returns true if another page has changed her piece since then.
pub fn look_again() -> Bool { replace(edit @seen, own()) != @seen }

pub fn has(piece: Piece) -> Bool { read(:session) == piece or read(:local) == piece }

// Her piece's code, if it has been on the shelf since she last changed it.
live kept = storage.slot<Text>("kept", "", area: :session, shows_notice: false)

pub fn note_kept(piece: Piece) { @kept.set(piece.code()) }
pub fn was_kept(piece: Piece) -> Bool { @kept.value == piece.code() }

// The code of the shared draft, as this tab last saved it or worked from it. That's the same as the
// tab's own draft, unless a save has failed.
live base = storage.slot<Text>("base", "", area: :session, shows_notice: false)

pub fn work_from(piece: Piece) {
  if read(:local) == piece { @base.set(piece.code()) }
}

// The shared draft, if another tab saved it and this one isn't working from it.
pub fn from_other_tab() -> Piece? {
  shared = try read(:local)
  if shared.code() == @base.value { none } else { shared }
}

pub fn save_for_tab(piece: Piece) {
  write(:session, piece)
  work_from(piece)
  @seen = own()
}

pub fn save(piece: Piece) {
  @kept.set("")
  write(:local, piece)
  save_for_tab(piece)
}

fn read(area: StorageArea) -> Piece? { Piece.from_code(try Storage.get(area, "draft")) }

// It's the shelf that promises to keep a piece, so a failure isn't worth a notice at every change.
fn write(area: StorageArea, piece: Piece) { _ = Storage.set(area, "draft", piece.code()) }
