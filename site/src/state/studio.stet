// The piece that's being worked on, and each way to change it.
import random
import extra/undo
import ../rules/growth { Recipe, recipe_of }
import ../rules/mood { Mood }
import ../rules/piece { Piece, Tempo, opening }

pub var piece = opening()
pub live pattern = @piece.pattern
pub live recipe = recipe_of(@pattern)

var history = undo.History<Piece>.new()
pub live can_undo = @history.can_undo()
pub live can_redo = @history.can_redo()

fn change_to(take next: Piece) {
  if next != @piece { @history.record(replace(edit @piece, next)) }
}

pub fn step_back() { @history.undo(edit @piece) }
pub fn step_forward() { @history.redo(edit @piece) }

pub fn set_mood(mood: Mood) { change_to(Piece { ..@piece, mood }) }
pub fn set_tempo(tempo: Tempo) { change_to(Piece { ..@piece, tempo }) }

pub fn regrow() { grow(@recipe) }

pub fn grow(wanted: Recipe) {
  var rng = random.new(Random.below(1 << 40))
  grown = growth.regrow(@pattern, wanted, edit rng) else return
  change_to(Piece { ..@piece, pattern: grown })
}
