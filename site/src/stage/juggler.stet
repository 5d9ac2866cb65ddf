// Paints the juggler, who sways with the beat and watches her highest ball.
import browser
import math { pi, tau }
import ../rules/keyboard { Hand }
import ./brush { Pen, fill_oval, fill_shape, hsl, stroke_line }
import ./layout { Point, ball_radius, middle }
import ./motion { hand_at, hand_height, side_of }
import ./scene { Scene, lighting }

const skin = "#e9b48f"
const hair = "#3a1f1c"
const shirt = "#f7efe2"
const ink = "#1f1a2b"
const ground = 428.0

pub fn paint_juggler(pen: Pen, scene: Scene) {
  costume = hsl(lighting(scene.mood).curtain, 68, 46)
  neck = Point { x: middle + 2.5 * (pi * scene.time).sin(), y: 238.0 + (tau * scene.time).cos() }
  fill_oval(pen, Point { x: middle, y: ground + 2.0 }, 56.0, 7.0, "rgb(0 0 0 / 0.4)")
  fill_oval(pen, Point { x: middle, y: 328.0 }, 22.0, 20.0, ink)
  for side in [-1.0, 1.0] { paint_leg(pen, side) }
  paint_body(pen, neck, costume)
  paint_head(pen, neck.moved(0.0, -28.0), gaze(scene), costume)
  for hand in Hand.all { paint_arm(pen, neck, hand, scene.time) }
}

fn paint_leg(pen: Pen, side: F64) {
  hip = Point { x: middle + side * 11.0, y: 322.0 }
  knee = Point { x: middle + side * 20.0, y: 370.0 }
  ankle = Point { x: middle + side * 21.0, y: ground - 8.0 }
  stroke_line(pen, [knee, ankle], 11.0, shirt)
  stroke_line(pen, [hip, knee], 23.0, ink)
  fill_oval(pen, ankle.moved(side * 6.0, 4.0), 15.0, 6.5, ink)
}

fn paint_body(pen: Pen, neck: Point, costume: Str) {
  stroke_line(pen, [neck, neck.moved(0.0, -12.0)], 12.0, skin)
  waist = Point { x: middle, y: 316.0 }
  chest = [
    neck.moved(-20.0, 4.0), neck.moved(20.0, 4.0), waist.moved(8.0, 0.0), waist.moved(-8.0, 0.0),
  ]
  fill_shape(pen, chest, shirt)
  for side in [-1.0, 1.0] {
    vest = [
      neck.moved(side * 11.0, 1.0),
      neck.moved(side * 28.0, 6.0),
      waist.moved(side * 19.0, -18.0),
      waist.moved(side * 24.0, 4.0),
      waist.moved(side * 9.0, 10.0),
      waist.moved(-side, 0.0),
      neck.moved(-side, 36.0),
    ]
    fill_shape(pen, vest, costume)
    bow = [neck.moved(0.0, 6.0), neck.moved(side * 10.0, 1.0), neck.moved(side * 10.0, 11.0)]
    fill_shape(pen, bow, ink)
  }

  for up in [10.0, 22.0, 34.0] { fill_oval(pen, waist.moved(0.0, -up), 2.0, 2.0, "#f3c969") }
}

// How far her face is turned toward the balls. A higher ball draws her eye more.
fn gaze(scene: Scene) -> Point {
  var total = 0.0, sum = Point { x: 0.0, y: 0.0 }
  for flight in scene.flights {
    ball = scene.ball(flight)
    pull = (-ball.y / 60.0).exp()
    sum = sum.moved(pull * (ball.x - middle), pull * (ball.y - 240.0))
    total += pull
  }

  Point { x: 4.0 * (sum.x / total / 90.0).tanh(), y: 3.0 * (sum.y / total / 90.0).tanh() }
}

fn paint_head(pen: Pen, head: Point, turn: Point, costume: Str) {
  fill_oval(pen, head.moved(0.0, 1.0), 25.0, 23.0, hair)
  fill_oval(pen, head.moved(turn.x / 3.0, 1.0), 18.5, 21.0, skin)
  face = head.moved(turn.x, turn.y + 2.0)
  for side in [-1.0, 1.0] {
    fill_oval(pen, face.moved(side * 7.0, -2.0), 2.1, 2.7, ink)
    fill_oval(pen, face.moved(side * 11.0, 5.0), 3.6, 2.6, "rgb(226 96 92 / 0.45)")
  }

  pen.begin_path()
  pen.arc(face.x, face.y + 4.5, 6, 0.18 * pi, 0.82 * pi)
  pen.line_width = 1.8
  pen.stroke_style = "#9c3b3b"
  pen.stroke()
  paint_hat(pen, head.moved(0.0, -14.0), costume)
}

fn paint_hat(pen: Pen, brim: Point, band: Str) {
  pen.begin_path()
  pen.ellipse(brim.x, brim.y, 20, 24, 0, pi, tau)
  pen.fill_style = ink
  pen.fill()
  pen.fill_style = band
  pen.fill_rect(brim.x - 19.5, brim.y - 8.0, 39, 6)
  fill_oval(pen, brim, 30.0, 4.5, ink)
}

fn paint_arm(pen: Pen, neck: Point, hand: Hand, time: F64) {
  side = side_of(hand)
  palm = hand_at(hand, time).moved(0.0, ball_radius)
  shoulder = neck.moved(side * 27.0, 12.0)
  elbow = Point {
    x: middle + side * 30.0 + (palm.x - middle) * 0.2,
    y: 292.0 + (palm.y - hand_height) * 0.3,
  }

  stroke_line(pen, [elbow, palm], 9.5, skin)
  stroke_line(pen, [shoulder, elbow], 14.0, shirt)
  fill_oval(pen, palm, 11.0, 6.5, skin)
}
