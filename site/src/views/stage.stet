// The stage, and the buttons that run the show.
import icons { Icon }
import ../stage/projector { Projector }
import ../state/player
import ../state/studio

pub view Stage() {
  task repaint {
    restart on player.scene

    await next_draw()
    Projector.show(player.scene)
  }

  <section class="stage" aria-label="Stage">
    <canvas
      id="stage"
      width="1600"
      height="900"
      role="img"
      aria-label="A juggler bounces {studio.pattern.balls.with_noun("ball", "balls")} off a floor keyboard"
    ></canvas>
    <div class="transport">
      <button on.click={player.toggle_playing()}>
        <Icon name={if player.is_playing { icons.pause } else { icons.play }}/>
        if player.is_playing { "Pause" } else { "Play" }
      </button>
      <button class.primary={not player.has_sound} on.click={player.toggle_sound()}>
        <Icon name={if player.has_sound { icons.volume_x } else { icons.volume_2 }}/>
        if player.has_sound { "Mute" } else { "Hear the tune" }
      </button>
      <button class="ghost end" disabled={not studio.can_undo} on.click={studio.step_back()}>
        <Icon name={icons.undo_2}/>"Undo"
      </button>
      <button class="ghost" disabled={not studio.can_redo} on.click={studio.step_forward()}>
        <Icon name={icons.redo_2}/>"Redo"
      </button>
    </div>
  </section>
}
