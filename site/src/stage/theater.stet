// Paints the room: its wall, floor and curtains, and the bunting that spells out the pattern.
import browser
import ./brush { Pen, fill_glow, fill_shape, hsl, stroke_line, write }
import ./layout { Point, height, horizon, middle, mix, width }
import ./scene { Lighting, Scene, lighting }

pub fn paint_room(pen: Pen, lights: Lighting) {
  wall = pen.create_linear_gradient(0, 0, 0, horizon)
  wall.add_color_stop(0, hsl(lights.wall, 55, 7))
  wall.add_color_stop(1, hsl(lights.wall, 48, 19))
  pen.fill_style = wall
  pen.fill_rect(0, 0, width, horizon)
  fill_glow(pen, Point { x: middle, y: 290.0 }, 330.0, 300.0, hsl(lights.lamp, 80, 62, alpha: 0.42))
  paint_floor(pen, lights)
  for side in [-1.0, 1.0] { paint_curtain(pen, side, lights.curtain) }
}

fn paint_floor(pen: Pen, lights: Lighting) {
  pen.fill_style = hsl(20, 32, 11)
  pen.fill_rect(0, horizon, width, height - horizon)
  for board in -12..=12 {
    back = Point { x: middle + F64(board) * 46.0, y: horizon }
    front = Point { x: middle + F64(board) * 63.5, y: height }
    stroke_line(pen, [back, front], 1.0, "rgb(0 0 0 / 0.35)")
  }

  fill_glow(pen, Point { x: middle, y: 440.0 }, 400.0, 56.0, hsl(lights.lamp, 75, 60, alpha: 0.42))
}

// Each fold hangs from the top, and is gathered toward the wall near the floor.
fn paint_curtain(pen: Pen, side: F64, hue: Int) {
  edge = middle + side * middle
  for fold in reverse 1..=6 {
    reach = -side * F64(fold)
    shade = pen.create_linear_gradient(edge, 0, edge + reach * 25.0, 0)
    shade.add_color_stop(0.3, hsl(hue, 62, 10))
    shade.add_color_stop(1, hsl(hue, 64, 22 + fold * 2))
    pen.begin_path()
    pen.move_to(edge, 0)
    pen.line_to(edge + reach * 25.0, 0)
    pen.quadratic_curve_to(edge + reach * 23.0, 210, edge + reach * 7.0, 300)
    pen.quadratic_curve_to(edge + reach * 11.0, 350, edge + reach * 11.5, 416.0 - F64(fold))
    pen.line_to(edge, 418)
    pen.fill_style = shade
    pen.fill()
  }

  tie = [Point { x: edge, y: 292.0 }, Point { x: edge - side * 42.0, y: 302.0 }]
  stroke_line(pen, tie, 7.0, "#d9a441")
}

fn on_string(x: F64) -> Point {
  from_middle = (x - middle) / middle
  Point { x, y: mix(34.0, -8.0, from_middle * from_middle) }
}

// A flag for each throw, which lights up on its beat.
pub fn paint_bunting(pen: Pen, scene: Scene) {
  (numbers, lamp) = (scene.numbers, lighting(scene.mood).lamp)
  string = List.filled_by(25, step => on_string(F64(step) * width / 24.0))
  stroke_line(pen, string, 1.5, hsl(lamp, 40, 70, alpha: 0.5))
  for slot, number in numbers {
    x = middle + (F64(slot) - F64(numbers.size - 1) / 2.0) * 41.0
    is_lit = slot == scene.lit_flag
    top = on_string(x).y
    flag = [
      on_string(x - 18.0),
      on_string(x + 18.0),
      Point { x: x + 18.0, y: top + 30.0 },
      Point { x, y: top + 43.0 },
      Point { x: x - 18.0, y: top + 30.0 },
    ]
    fill_shape(pen, flag, if is_lit { hsl(lamp, 95, 68) } else { hsl(lamp, 45, 60, alpha: 0.2) })
    ink = if is_lit { "#1c1420" } else { hsl(lamp, 60, 86) }
    write(pen, "{number}", Point { x, y: top + 19.0 }, 21, ink)
  }
}
