// The shelf, with a card for each piece that has been kept.
import icons { Icon }
import ../rules/piece { Piece }
import ../state/lineup
import ../state/shelf { Kept }
import ../state/studio
import ./sketch { Sketch }

pub view Shelf() {
  <section class="shelf" aria-label="Your shelf" tabindex="-1">
    <h2>"Your shelf"</h2>
    if shelf.pieces.is_empty() {
      <p class="muted">
        "Nothing’s here yet. A piece that you keep stays in this browser, ready to perform again."
      </p>
    }
    <ul>
      for kept in shelf.pieces {
        if Piece.from_code(kept.code) is some(piece) { <Card kept={kept} piece={piece}/> }
      }
    </ul>
  </section>
}

fn perform(piece: Piece) {
  studio.open(piece)
  Window.scroll_into_view("stage")
}

view Card(kept: Kept, piece: Piece) {
  <li class="mood-{piece.mood.name}" class.current={piece == studio.piece}>
    <input
      aria-label="Name of {piece.pattern.numbers()}"
      placeholder="Untitled"
      maxlength="40"
      value={kept.name}
      on.input={shelf.rename(kept.code, value)}
    />
    <button
      class="ghost icon"
      aria-label="Remove {kept.name}"
      data-tip="Remove"
      on.click={shelf.remove(kept)}
    >
      <Icon name={icons.x}/>
    </button>
    <button class="plain perform" aria-label="Perform {kept.name}" on.click={perform(piece)}>
      <Icon name={icons.play}/>
      <span>
        <strong>{piece.pattern.numbers()}</strong>
        <small class="muted">
          "{piece.pattern.balls.with_noun("ball", "balls")} · {piece.mood.label} · {piece.tempo.label}"
        </small>
      </span>
      <Sketch pattern={piece.pattern} marked={[]}/>
    </button>
    <button
      class="ghost small add"
      aria-label="Add to routine: {kept.name}"
      disabled={lineup.is_linked}
      on.click={lineup.add(kept.name, piece)}
    >
      <Icon name={icons.list_plus}/>"Add to routine"
    </button>
  </li>
}
