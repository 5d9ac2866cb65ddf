// What's on the stage: her piece, or the routine.
import ../rules/routine { Routine }
import ../rules/show { Show }
import ./lineup
import ./studio

var is_routine_on = lineup.is_linked
var cues = 0

// A routine's time on the stage. Changing the routine, or asking for it again, begins another.
pub data Run { routine: Routine, cue: Int }

live routine_show = if @is_routine_on { lineup.written } else { none }

pub live run = @routine_show.map(_ => Run { routine: lineup.routine, cue: @cues })
pub live show = @routine_show else Show.of_piece(studio.piece)

// What its recordings are called. A routine has too many throws to be named for them.
pub live file_name = if @run is none { studio.piece.file_name() } else { "jugglers-piano-routine" }

pub fn perform_routine() {
  @is_routine_on = true
  @cues += 1

  // With the score gone, she couldn't tell that a throw of her own piece was still picked.
  if studio.selected is some(slot) { studio.toggle_selected(slot) }
}

pub fn back_to_piece() {
  @is_routine_on = false
  lineup.close_link()
}

// This tab or another has emptied the routine, and a new act mustn't bring it back on.
task leave_empty_routine {
  run while @is_routine_on and lineup.written is none

  back_to_piece()
}
