// Explains the throw that's picked, and lets it be aimed or start the loop. With none picked, it
// explains the numbers.
import icons { Icon }
import ../rules/keyboard { hand_on, last_key }
import ../rules/pattern { Pattern, Throw, landing_slot }
import ../rules/piece { Piece }
import ../state/studio

pub view Inspector() {
  <section id="inspector" class="inspector" aria-label="Throw" tabindex="-1">
    if studio.selection is some((slot, throw)) {
      can_start = studio.pattern.can_start_on(slot)
      <div class="heading">
        <p class="story" role="status">
          <strong>"Beat {slot + 1}. "</strong>{story(studio.piece, slot)}
        </p>
        <button class="small" disabled={slot == 0 or not can_start} on.click={start_here(slot)}>
          <Icon name={icons.arrow_left_to_line}/>"Start here"
        </button>
        <button class="ghost small" on.click={studio.toggle_selected(slot)}>
          <Icon name={icons.check}/>"Done"
        </button>
      </div>
      if throw.bounces() { <Keys slot={slot} throw={throw}/> }
      if not can_start {
        <p class="muted">"Locked throws stay on their beats. Unlock them to start here."</p>
      }
    } else {
      <p>
        "Each number says how many beats pass before that ball is thrown again. "
        "Pick one to aim it, or lock your favorites."
      </p>
      <p class="muted sum">{arithmetic(studio.pattern)}</p>
    }
  </section>
}

// The button dims, so the focus goes with the throw. That also scrolls a long score back to it.
fn start_here(slot: Int) {
  studio.start_on(slot)
  Window.focus("throw-0")
}

fn arithmetic(pattern: Pattern) -> Text {
  total = pattern.throws.sum(throw => throw.beats)
  balls = pattern.balls.with_noun("ball", "balls")
  "These throws add up to {total}, and {total} ÷ {pattern.length()} beats = {balls}."
}

fn story(piece: Piece, slot: Int) -> Text {
  throw = piece.pattern.throws[slot]
  (thrower, catcher) = (hand_on(slot).name, hand_on(slot + throw.beats).name)
  next = landing_slot(piece.pattern.throws, slot) + 1
  match throw.beats {
    0 => "The hand on the {thrower} is empty."
    1 => "The ball is passed silently to the {catcher}, and thrown again on beat {next}."
    2 => "The ball is held on the {thrower}, and thrown again on beat {next}."
    else => "The ball leaves on the {thrower}, strikes {piece.mood.note_name(throw.key)}, "
      + "and is thrown again from the {catcher} on beat {next}."
  }
}

view Keys(slot: Int, throw: Throw) {
  if throw.is_locked {
    <p class="muted">"It’s locked. Unlock it to aim it at another key."</p>
  } else {
    <div class="keys" role="group" aria-label="Keys within reach">
      for key in 0..=last_key {
        <button
          class="small"
          aria-label="Aim at {studio.piece.mood.note_name(key)}"
          aria-pressed={key == throw.key}
          disabled={not studio.pattern.can_aim(slot, key)}
          on.click={studio.aim(slot, key)}
        >
          {studio.piece.mood.letter(key)}
        </button>
      }
    </div>
  }
}
