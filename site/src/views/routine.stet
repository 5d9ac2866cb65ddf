// Where the routine is built, and read.
import icons { Icon }
import extra/sortable { Sortable }
import ../rules/routine { Act, max_acts, max_loops }
import ../rules/show { Show }
import ../state/lineup
import ../state/program
import ./passages { Passages, length_of }

pub view RoutinePanel() {
  <section class="routine" aria-label="Routine" tabindex="-1">
    <header>
      <h2>
        if lineup.is_linked { "A shared routine" } else { "Your routine" }
      </h2>
      if lineup.written is some(show) { <span class="muted length">{length_of(show)}</span> }
    </header>
    if lineup.has_failed {
      <p class="danger" role="alert">
        "Your last changes aren’t saved, so a reload would lose them. "
        <button class="link" on.click={lineup.save_again()}>"Save again"</button>
      </p>
    }
    if lineup.written is some(show) {
      <button class="go" on.click={perform()}>
        <Icon name={icons.play}/>"Perform the routine"
      </button>
      if lineup.is_linked { <LinkedActs show={show}/> } else { <OwnActs show={show}/> }
    } else {
      <p class="muted">
        "Add up to {max_acts} pieces from your shelf, and she’ll work out the throws that join them."
      </p>
    }
  </section>
}

fn perform() {
  program.perform_routine()
  Window.focus("playbill")

  // A phone always shows the stage, but the sound and the way back are at the top of the page.
  Window.scroll("html", 0, 0)
  Window.scroll_into_view("playbill")
}

view LinkedActs(show: Show) {
  <ol class="linked">
    for place, act in lineup.routine.acts {
      <li class="mood-{act.piece.mood.name}">
        <h3>{act.title()}</h3>
        <Passages show={show} place={place}/>
      </li>
    }
  </ol>
  <p class="muted">"It can’t be edited. Your own routine comes back with your piece."</p>
}

view OwnActs(show: Show) {
  <Sortable
    items={lineup.routine.acts}
    id={act => act.id}
    name={act => act.title()}
    label="Acts"
    by_handle_only
    on.move={lineup.move(value)}
  >
    view row(act) { <Row act={act} show={show}/> }
  </Sortable>
}

view Row(act: Act, show: Show) {
  place = lineup.routine.place_of(act.id) else return
  label = "act {place + 1}, {act.title()}"

  <div class="act mood-{act.piece.mood.name}">
    <h3>{act.title()}</h3>
    <button
      class="ghost icon"
      aria-label="Remove {label}"
      data-tip="Remove"
      on.click={lineup.remove(act.id)}
    >
      <Icon name={icons.x}/>
    </button>
    <div class="details">
      <small class="muted">"{act.piece.mood.label} · {act.piece.tempo.label}"</small>
      <div class="loops" role="group" aria-label="Loops of {label}">
        <small class="muted">"Loops"</small>
        for loops in 1..=max_loops {
          <button
            class="small"
            aria-label="{loops.with_noun("loop", "loops")} of act {place + 1}"
            aria-pressed={loops == act.loops}
            on.click={lineup.set_loops(act.id, loops)}
          >
            "{loops}"
          </button>
        }
      </div>
    </div>
    <Passages show={show} place={place}/>
  </div>
}
