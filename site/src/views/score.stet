// The loop written out: a number for each throw, and below those, the notes that they play.
import icons { Icon }
import ../rules/keyboard { Key, last_key }
import ../rules/pattern { Pattern, Throw }
import ../rules/tune { Note, notes, strike_delay, ticks_in_loop, ticks_per_beat }
import ../stage/motion { in_beats }
import ../state/player
import ../state/studio

live current_slot = player.tick / ticks_per_beat % studio.pattern.length()
live current_tick = player.tick % ticks_in_loop(studio.pattern)

pub view Score() {
  <section class="score" aria-label="Score">
    <div class="sheet" style.min-width="{studio.pattern.length() * 28}px">
      <ol class="throws">
        for slot, throw in studio.pattern.throws key slot { <Tile slot={slot} throw={throw}/> }
      </ol>
      <Roll pattern={studio.pattern}/>
    </div>
  </section>
}

view Tile(slot: Int, throw: Throw) {
  <li class.locked={throw.is_locked} class.silent={not throw.bounces()}>
    <button
      class="plain lock"
      aria-label="Lock beat {slot + 1}"
      aria-pressed={throw.is_locked}
      on.click={studio.toggle_lock(slot)}
    >
      <Icon name={if throw.is_locked { icons.lock } else { icons.lock_open }}/>
    </button>
    <button
      id="throw-{slot}"
      class="plain throw"
      class.now={slot == @current_slot}
      aria-label="Beat {slot + 1}: {throw.beats}"
      aria-pressed={studio.selected == slot}
      on.click={studio.toggle_selected(slot)}
    >
      "{throw.beats}"
    </button>
  </li>
}

// Places in the roll are percentages. A beat is under the middle of its throw's tile.
fn across(beat: F64, length: Int) -> F64 { (100.0 * (beat + 0.5) / F64(length)).round_to(2) }
fn down(key: Key) -> F64 { (88.0 - 70.0 * F64(key) / F64(last_key)).round_to(2) }

// The way from a throw down to its note. It's drawn again a loop earlier, and another before that,
// since a ball may strike in a later loop than the one that threw it.
fn flight_path(note: Note, length: Int) -> Text {
  curves = [0, 1, 2].map(loops_ago => {
    thrown = F64(note.slot - loops_ago * length)
    from = across(thrown, length)
    to = across(thrown + in_beats(strike_delay(note.beats)), length)
    "M {from} 0 Q {from} {down(note.key)} {to} {down(note.key)}"
  })

  curves.join(" ")
}

view Roll(pattern: Pattern) {
  live tune = notes(pattern)
  live names = @tune.map(note => studio.piece.mood.note_name(note.key)).join(", ")

  <div class="roll" role="img" aria-label="The tune: {@names}">
    <svg viewBox="0 0 100 100" preserveAspectRatio="none">
      for note in @tune key note.slot {
        <path class.chosen={studio.selected == note.slot} d={flight_path(note, pattern.length())}/>
      }
    </svg>
    <Playhead length={pattern.length()}/>
    for note in @tune key note.slot {
      <span
        class="note"
        role="presentation"
        class.now={note.tick == @current_tick}
        class.chosen={studio.selected == note.slot}
        class.locked={pattern.throws[note.slot].is_locked}
        style.left="{across(in_beats(note.tick), pattern.length())}%"
        style.top="{down(note.key)}%"
        on.click={studio.toggle_selected(note.slot)}
      >
        {studio.piece.mood.letter(note.key)}
      </span>
    }
    if @tune.is_empty() {
      <p class="muted">"No throw is high enough to bounce, so there’s no tune."</p>
    }
  </div>
}

view Playhead(length: Int) {
  <div class="playhead" style.left="{across(player.time, length).floor_mod(100.0)}%"></div>
}
