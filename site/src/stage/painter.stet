// Paints a frame of the stage, from the back wall to the balls.
import browser
import ../rules/keyboard { last_key }
import ../rules/performance { Flight }
import ./brush { Pen, fill_glow, fill_oval, fill_shape, stroke_line, write }
import ./juggler { paint_juggler }
import ./layout { PianoKey, ball_radius, on_keyboard, piano_key, piano_keys, width }
import ./scene { Echo, Scene, ball_color, lighting }
import ./theater { paint_bunting, paint_room }

pub fn paint(pen: Pen, scene: Scene) {
  scale = F64(pen.canvas.width) / width
  pen.set_transform(scale, 0, 0, scale, 0, 0)
  pen.line_cap = :round
  pen.line_join = :round
  paint_room(pen, lighting(scene.mood))
  paint_bunting(pen, scene)
  paint_juggler(pen, scene)
  paint_keyboard(pen, scene.echoes())
  for echo in scene.echoes() { paint_echo(pen, echo) }
  for ball, flight in scene.flights { paint_trail(pen, scene, ball, flight) }
  for ball, flight in scene.flights { paint_ball(pen, scene, ball, flight) }
}

fn paint_keyboard(pen: Pen, echoes: [Echo]) {
  (left, right) = (-0.62, F64(last_key) + 0.62)
  frame = [(left, -0.07), (right, -0.07), (right, 1.16), (left, 1.16)]
  fill_shape(pen, frame.map(((across, depth)) => on_keyboard(across, depth)), "#0c0910")
  for key in piano_keys() {
    paint_key(pen, key)
    for echo in echoes {
      if piano_key(echo.mood, echo.key) != key { continue }
      fill_shape(pen, key.corners(), ball_color(echo.ball, alpha: 1.0 - echo.age * echo.age))
    }
  }
}

fn paint_key(pen: Pen, key: PianoKey) {
  (top, edge) = if key.is_black { ("#2a2433", "#0c0910") } else { ("#ece4d6", "#a1957f") }
  corners = key.corners()
  (right, left) = (corners[2], corners[3])
  fill_shape(pen, [left, right, right.moved(0.0, 5.0), left.moved(0.0, 5.0)], edge)
  fill_shape(pen, corners, top)
}

// A struck key gives off light, and its note's name floats up.
fn paint_echo(pen: Pen, echo: Echo) {
  target = piano_key(echo.mood, echo.key).target()
  fading = 1.0 - echo.age
  light = ball_color(echo.ball, alpha: 0.5 * fading * fading)
  fill_glow(pen, target.moved(0.0, -20.0), 80.0, 100.0, light)
  name = target.moved(0.0, -58.0 - 46.0 * echo.age.sqrt())
  write(
    pen,
    echo.mood.letter(echo.key),
    name,
    19,
    ball_color(echo.ball, lightness: 80, alpha: fading),
  )
}

const trail_pieces = 16
const trail_beats = 0.9

fn paint_trail(pen: Pen, scene: Scene, ball: Int, flight: Flight) {
  var ahead = scene.ball(flight)
  pen.line_cap = :butt
  for piece in 1..=trail_pieces {
    age = F64(piece) / F64(trail_pieces)
    behind = scene.ball(flight, beats_ago: age * trail_beats)
    color = ball_color(ball, alpha: 0.5 * (1.0 - age))
    stroke_line(pen, [ahead, behind], ball_radius * (1.3 - age), color)
    ahead = behind
  }
}

fn paint_ball(pen: Pen, scene: Scene, ball: Int, flight: Flight) {
  center = scene.ball(flight)
  fill_glow(pen, center, 34.0, 34.0, ball_color(ball, alpha: 0.45))
  fill_oval(pen, center, ball_radius, ball_radius, ball_color(ball, lightness: 48))
  fill_oval(pen, center.moved(-1.0, -1.5), ball_radius - 2.0, ball_radius - 2.0, ball_color(ball))
  fill_oval(pen, center.moved(-4.0, -4.5), 3.4, 3.0, ball_color(ball, lightness: 92))
}
