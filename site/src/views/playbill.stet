// The routine written out in the score's place, with the present throw marked.
import icons { Icon }
import ../rules/routine { Routine }
import ../state/lineup
import ../state/player
import ../state/program
import ./passages { Passages, length_of }

pub view Playbill(routine: Routine) {
  live slot = program.show.slot_on(player.tick)

  <section id="playbill" class="playbill" aria-label="Written routine" tabindex="0">
    <ol>
      for place, act in routine.acts {
        <li class="mood-{act.piece.mood.name}">
          <strong>{act.title()}</strong>
          <Passages show={program.show} place={place} marked={@slot}/>
        </li>
      }
    </ol>
  </section>
  <div class="caption">
    <p class="muted">
      if lineup.is_linked { "A shared routine · " }
      {length_of(program.show)}
    </p>
    <button class="small" on.click={leave()}><Icon name={icons.arrow_left}/>"Back to my piece"</button>
  </div>
}

fn leave() {
  program.back_to_piece()
  Window.focus("inspector")
}
