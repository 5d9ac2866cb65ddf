// The stage, and over it the path of the throw that's picked.
import ../rules/keyboard { last_key }
import ../rules/pattern { Throw }
import ../rules/performance { Flight }
import ../stage/layout { height, piano_key, width }
import ../stage/motion { ball_at, gravity_for }
import ../stage/projector { Projector }
import ../state/filming
import ../state/player
import ../state/program
import ../state/studio

pub view Stage() {
  live balls = program.show.pattern.balls.with_noun("ball", "balls")

  task repaint {
    restart on player.scene

    await next_draw()
    Projector.show(player.scene)
  }

  <section class="stage" aria-label="Stage">
    <canvas
      id="stage"
      width="1600"
      height="900"
      role="img"
      aria-label="A juggler bounces {@balls} off a floor keyboard"
    ></canvas>
    if studio.selection is some((slot, throw)) and throw.beats > 0 {
      <Aim slot={slot} throw={throw}/>
    }
    if filming.percent_done is some(percent) {
      <div class="filming">
        <span>"Recording"</span>
        <progress aria-label="Recorded so far" max="100" value={percent}></progress>
        <button class="small" on.click={filming.cancel()}>"Cancel"</button>
      </div>
    }
  </section>
}

// This has twenty steps to a beat, so that one of them falls exactly on the bounce.
fn path_of(flight: Flight) -> Text {
  gravity = gravity_for(studio.pattern.highest)
  points = List.filled_by(flight.beats * 20 + 1, step => {
    ball = ball_at(flight, F64(flight.thrown) + F64(step) / 20.0, studio.piece.mood, gravity)
    "{ball.x.to_fixed(1)},{ball.y.to_fixed(1)}"
  })

  points.join(" ")
}

// The rings are a shortcut for the pointer. The inspector has a button for each of them.
view Aim(slot: Int, throw: Throw) {
  <svg viewBox="0 0 {width} {height}" aria-hidden="true">
    <polyline points={path_of(Flight { thrown: slot, beats: throw.beats, key: throw.key })}/>
    for key in 0..=last_key {
      if not studio.pattern.can_aim(slot, key) { continue }
      target = piano_key(studio.piece.mood, key).target()
      <g
        class="ring"
        class.chosen={key == throw.key}
        role="presentation"
        on.click={studio.aim(slot, key)}
      >
        <circle cx={target.x} cy={target.y} r="26"/>
        <ellipse cx={target.x} cy={target.y} rx="13" ry="7"/>
      </g>
    }
  </svg>
}
