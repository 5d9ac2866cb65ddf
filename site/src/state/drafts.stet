// Where the user's piece is saved. Each tab has a draft, and a new tab opens on a shared one.
import page { StorageArea }
import ../rules/piece { Piece }

// The last piece that was changed in any tab.
pub fn shared() -> Piece? { read(:local) }

// The user's own piece: this tab's, or in a new tab, the shared one.
pub fn own() -> Piece? { read(:session) else shared() }

pub fn has(piece: Piece) -> Bool { read(:session) == piece or shared() == piece }

// What `own` gave when this page last looked at it or saved it.
var last_seen = own()

// Returns true if another page has changed the user's piece since then.
pub fn look_again() -> Bool {
  before = @last_seen
  @last_seen = own()
  @last_seen != before
}

pub fn save_for_tab(piece: Piece) {
  write(:session, piece)
  @last_seen = own()
}

pub fn save(piece: Piece) {
  write(:local, piece)
  save_for_tab(piece)
}

fn read(area: StorageArea) -> Piece? { Piece.from_code(try Storage.get(area, "draft")) }

// It's the shelf that promises to keep a piece, so a failure isn't worth a notice at every change.
fn write(area: StorageArea, piece: Piece) { _ = Storage.set(area, "draft", piece.code()) }
