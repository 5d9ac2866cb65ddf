// Shapes that the stage's painters share.
import browser
import math { tau }
import ./layout { Point }

pub type Pen = CanvasRenderingContext2D

pub fn hsl(hue: Int, saturation: Int, lightness: Int, alpha: F64 = 1.0) -> Text {
  "hsl({hue} {saturation}% {lightness}% / {alpha.to_fixed(3)})"
}

pub fn trace_path(pen: Pen, points: [Point]) {
  pen.begin_path()
  for point in points { pen.line_to(point.x, point.y) }
}

pub fn fill_shape(pen: Pen, corners: [Point], color: Str) {
  trace_path(pen, corners)
  pen.fill_style = color
  pen.fill()
}

pub fn stroke_line(pen: Pen, points: [Point], thickness: F64, color: Str) {
  trace_path(pen, points)
  pen.line_width = thickness
  pen.stroke_style = color
  pen.stroke()
}

pub fn fill_oval(pen: Pen, center: Point, across: F64, down: F64, color: Str) {
  pen.begin_path()
  pen.ellipse(center.x, center.y, across, down, 0, 0, tau)
  pen.fill_style = color
  pen.fill()
}

// A pool of light that fades from `color` to nothing.
pub fn fill_glow(pen: Pen, center: Point, across: F64, down: F64, color: Str) {
  pen.save()
  pen.translate(center.x, center.y)
  pen.scale(across, down)
  pen.global_composite_operation = :lighter
  light = pen.create_radial_gradient(0, 0, 0, 0, 0, 1)
  light.add_color_stop(0, color)
  light.add_color_stop(1, "transparent")
  pen.fill_style = light
  pen.fill_rect(-1, -1, 2, 2)
  pen.restore()
}

pub fn write(pen: Pen, text: Str, center: Point, size: Int, color: Str) {
  pen.font = "700 {size}px system-ui, sans-serif"
  pen.text_align = :center
  pen.text_baseline = :middle
  pen.fill_style = color
  pen.fill_text(text, center.x, center.y)
}
