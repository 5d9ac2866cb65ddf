// Her routine, which is kept in this browser, and each way to change it. While a link is open, a
// friend's routine stands in front of it.
import json { Json }
import page
import router
import storage
import extra/sortable { Move }
import widgets/toasts
import ../rules/piece { Piece }
import ../rules/routine { Act, Loops, Refusal, Routine }
import ../rules/show { Show }

data SavedAct { id: Text, name: Text, code: Text, loops: Int }
SavedAct is Json

data SavedRoutine { acts: List<SavedAct> = [] }
SavedRoutine is Json

// As on the shelf, one that's damaged doesn't spoil the rest.
fn SavedRoutine.read(self) -> Routine {
  var found = Routine()
  for SavedAct { id, name, code, loops } in @acts {
    piece = Piece.from_code(code) else continue
    act = Act { id, name, piece, loops: Loops.of(loops) else continue }
    found.insert(act) catch _ { continue }
  }

  found
}

fn SavedRoutine.of(routine: Routine) -> SavedRoutine {
  acts = routine.acts.map(act => {
    SavedAct { id: act.id, name: act.name, code: act.piece.code(), loops: act.loops }
  })

  SavedRoutine { acts }
}

fn SavedRoutine.revise<R, E>(edit self, change: pure fn(edit Routine) -> R fails E) -> R fails E {
  var revised = @read()
  outcome = change(edit revised)
  self = SavedRoutine.of(revised)
  outcome
}

// Each change is made to the newest routine that's saved, so it's that one which an act has to fit.
live saved = storage.slot("routine", SavedRoutine {})

pub live has_failed = @saved.has_failed

// A friend's routine is only ever in the address, so it's gone once she leaves it.
var linked = Routine.from_code(linked_code() else "")

pub live is_linked = @linked is not none
pub live routine = @linked else @saved.value.read()
pub live written = Show.of_routine(@routine)

// A link to a piece is just that, whatever else is in it.
fn linked_code() -> Text? {
  if router.query("piece") is none { router.query("routine") } else { none }
}

task arrive {
  if linked_code() is not none and not @is_linked {
    toasts.show("That link is damaged, so its routine couldn’t be opened.", kind: :error)
    router.replace("/")
  }
}

pub fn close_link() {
  if @linked.take() is not none { router.replace("/") }
}

pub fn add(name: Str, piece: Piece) {
  act = Act { id: page.uuid(), name, piece }
  @saved.change(it => it.revise(routine => routine.insert(act))) catch refusal {
    return refuse("“{act.title()}” can’t be added.", refusal)
  }

  if not @has_failed {
    toasts.show("Added “{act.title()}” to your routine.", kind: :success)
  }
}

fn refuse(what: Str, refusal: Refusal) { toasts.show("{what} {refusal.explain()}", kind: :error) }

pub fn set_loops(id: Str, loops: Loops) {
  @saved.change(it => it.revise(routine => routine.set_loops(id, loops)))
}

// The act goes next to the one that she dropped it by, wherever that is by now.
pub fn move(dropped: Move<Text>) {
  @saved.change(it => it.revise(routine => {
    var order = routine.acts.map(act => act.id)
    dropped.apply(edit order, id => id)
    if order.find(dropped.id) is some(place) { routine.move(dropped.id, place) }
  }))
}

pub action remove(id: Text) {
  overlap if running

  (act, place) = @saved.change(it => it.revise(routine => routine.remove(id))) else return
  notice = "Removed “{act.title()}” from your routine."
  if not await toasts.show_with_button(notice, "Put it back") { return }
  @saved.change(it => it.revise(routine => routine.insert(act, place: place))) catch refusal {
    refuse("“{act.title()}” can’t be put back.", refusal)
  }
}

// A slot goes on showing the changes that it couldn't save, and saves them with the next one.
pub fn save_again() {
  @saved.change(_ => {})
}
