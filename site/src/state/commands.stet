// The keyboard's shortcuts.
import widgets/shortcuts { Command }
import ./player
import ./shelf
import ./studio

pub type Action = play | sound | regrow | lock | keep | step_back | step_forward

pub const all: List<Command<Action>> = [
  Command { id: :play, label: "Play or pause", keys: "p" },
  Command { id: :sound, label: "Sound on or off", keys: "s" },
  Command { id: :regrow, label: "Regrow", keys: "r" },
  Command { id: :lock, label: "Lock the throw that’s picked", keys: "l" },
  Command { id: :keep, label: "Keep this piece", keys: "k" },
  Command { id: :step_back, label: "Undo", keys: "mod+z" },
  Command { id: :step_forward, label: "Redo", keys: "mod+shift+z" },
]

var listener = shortcuts.Listener()

pub fn press(event: KeyEvent) {
  chosen = @listener.press(event, all) else return
  match chosen {
    :play => player.toggle_playing()
    :sound => player.toggle_sound()
    :regrow => studio.regrow()
    :lock => if studio.selected is some(slot) { studio.toggle_lock(slot) }
    :keep => shelf.keep_current()
    :step_back => studio.step_back()
    :step_forward => studio.step_forward()
  }
}
