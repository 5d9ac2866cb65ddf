// The stage.
import ../stage/projector { Projector }
import ../state/player
import ../state/studio

pub view Stage() {
  task repaint {
    restart on player.scene

    await next_draw()
    Projector.show(player.scene)
  }

  <section class="stage" aria-label="Stage">
    <canvas
      id="stage"
      width="1600"
      height="900"
      role="img"
      aria-label="A juggler bounces {studio.pattern.balls.with_noun("ball", "balls")} off a floor keyboard"
    ></canvas>
  </section>
}
