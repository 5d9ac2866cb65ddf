// The stage, and the buttons that run the show.
import browser
import icons { Icon }
import ../stage/painter { paint }
import ../state/player
import ../state/studio

pub view Stage() {
  var pen: CanvasRenderingContext2D? = none

  task repaint {
    restart on @pen, player.scene

    if @pen is some(pen) { paint(pen, player.scene) }
  }

  <section class="stage" aria-label="Stage">
    <canvas
      id="stage"
      width="1600"
      height="900"
      role="img"
      aria-label="A juggler bounces {studio.pattern.balls.with_noun("ball", "balls")} off a floor keyboard"
      on.mount={@pen = element.get_context("2d")}
    ></canvas>
    <div class="transport">
      <button on.click={player.toggle_playing()}>
        <Icon name={if player.is_playing { icons.pause } else { icons.play }}/>
        if player.is_playing { "Pause" } else { "Play" }
      </button>
    </div>
  </section>
}
