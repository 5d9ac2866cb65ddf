// The routine written out in the score's place, with the present throw marked.
import browser
import icons { Icon }
import page
import ../rules/routine { Routine }
import ../state/lineup
import ../state/player
import ../state/program
import ./passages { Passages, length_of }

pub view Playbill(routine: Routine) {
  live slot = program.show.slot_on(player.tick)

  task follow_mark {
    restart on @slot, routine

    loop {
      await next_draw()
      turn_to_mark()
      await Window.wait_for(["resize"])
    }
  }

  <section id="playbill" class="playbill" aria-label="Written routine" tabindex="0">
    <ol>
      for place, act in routine.acts {
        <li class="mood-{act.piece.mood.name}">
          <strong>{act.title()}</strong>
          <Passages show={program.show} place={place} marked={@slot}/>
        </li>
      }
    </ol>
  </section>
  <div class="caption">
    <p class="muted">
      if lineup.is_linked { "A shared routine · " }
      {length_of(program.show)}
    </p>
    <button class="small" on.click={leave()}>
      <Icon name={icons.arrow_left}/>"Back to my piece"
    </button>
  </div>
}

// This much is kept in sight after the marked throw, so that she can see what's coming.
const lead_pixels = 40.0

// Scrolls just the playbill, since she may be at work further down the page.
fn turn_to_mark() {
  frame = page.rect("#playbill") else return
  mark = page.rect("#playbill [aria-current=true]") else return
  playbill = document.element("#playbill")
  playbill.scroll_left += turn(mark.x - frame.x, mark.width, frame.width)
  playbill.scroll_top += turn(mark.y - frame.y, mark.height, frame.height)
}

// How far to scroll along one side. Like a page of music, it stays still for as long as it can.
fn turn(offset: F64, size: F64, room: F64) -> F64 {
  if 0.0 <= offset <= room - size - lead_pixels { 0.0 } else { offset - lead_pixels }
}

fn leave() {
  program.back_to_piece()
  Window.focus("inspector")
}
