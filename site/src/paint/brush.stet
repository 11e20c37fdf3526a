// Shapes that the other painters share. The pen is scaled so that it draws in centimeters.
import browser
import math { tau }
import vectors { vec2 }
import ../rules/geometry { Point, Vector }
import ../rules/sight { as_seen }

pub type Pen = CanvasRenderingContext2D

pub const gold = "#f2c464"
pub const cream = "#fff3da"
pub const ink = "#1c1026"

// The stage's y axis points up, and a canvas's points down.
pub fn on_canvas(point: Point) -> Point { vec2(point.x, -point.y) }

pub fn flatten(point: Vector) -> Point { on_canvas(as_seen(point).xy()) }

pub fn trace_circle(pen: Pen, center: Point, radius: F64) {
  pen.begin_path()
  pen.arc(center.x, center.y, radius, 0, tau)
}

pub fn trace_line(pen: Pen, points: [Point]) {
  pen.begin_path()
  for point in points { pen.line_to(point.x, point.y) }
}

// The outline of two circles and all that lies between them.
pub fn trace_capsule(pen: Pen, from: Point, from_radius: F64, to: Point, to_radius: F64) {
  heading = (to.y - from.y).atan2(to.x - from.x)
  quarter = tau / 4.0
  pen.begin_path()
  pen.arc(from.x, from.y, from_radius, heading + quarter, heading - quarter)
  pen.arc(to.x, to.y, to_radius, heading - quarter, heading + quarter)
  pen.close_path()
}

pub fn fill(pen: Pen, color: Str) {
  pen.fill_style = color
  pen.fill()
}

pub fn stroke(pen: Pen, color: Str, width: F64) {
  pen.stroke_style = color
  pen.line_width = width
  pen.stroke()
}

pub fn dot(pen: Pen, center: Point, radius: F64, color: Str) {
  trace_circle(pen, center, radius)
  fill(pen, color)
}

pub fn write(pen: Pen, text: Str, center: Point, size: F64, color: Str) {
  pen.font = "bold {size}px Georgia, 'Liberation Serif', serif"
  pen.text_align = :center
  pen.text_baseline = :middle
  pen.fill_style = color
  pen.fill_text(text, center.x, center.y)
}
