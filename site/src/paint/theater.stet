// Paints the tent, the ring and the mannequin's stand.
import browser
import math { tau }
import vectors { vec2, vec3 }
import ../rules/geometry { Facing, Point, Vector }
import ../scene { Stand, stand_pole }
import ./brush { Pen, cream, dot, fill, flatten, gold, ink, stroke, trace_line, write }

// The scenery reaches past the edges of any canvas.
const reach = 900.0
const horizon = -46.0

pub fn paint(pen: Pen, lit_spots: [Vector]) {
  paint_tent(pen)
  paint_ring(pen)
  for spot in lit_spots { paint_spotlight(pen, flatten(spot)) }
}

fn paint_tent(pen: Pen) {
  pen.fill_style = "#1d1638"
  pen.fill_rect(-reach, -reach, 2.0 * reach, 2.0 * reach)
  for stripe in -14..14 {
    left = F64(stripe) * 64.0 - 16.0
    trace_line(pen, [vec2(0.0, -reach), vec2(left, 0.0), vec2(left + 32.0, 0.0)])
    fill(pen, "#271d49")
  }
}

fn paint_ring(pen: Pen) {
  trace_oval(pen, vec2(0.0, 80.0), 620.0, 90.0 - horizon)
  fill(pen, "#6d1730")
  stroke(pen, "#a9793a", 1.2)
  trace_oval(pen, vec2(0.0, 200.0), 860.0, 200.0 - horizon)
  fill(pen, "#3d2637")
}

fn paint_spotlight(pen: Pen, spot: Point) {
  beam = pen.create_linear_gradient(0, -330, 0, 0)
  beam.add_color_stop(0, "rgb(255 226 170 / 0.2)")
  beam.add_color_stop(1, "rgb(255 226 170 / 0.03)")
  trace_line(pen, [vec2(spot.x, -380.0), spot + vec2(92.0, 0.0), spot - vec2(92.0, 0.0)])
  pen.fill_style = beam
  pen.fill()
  trace_oval(pen, spot, 92.0, 24.0)
  fill(pen, "rgb(255 205 140 / 0.24)")
}

fn trace_oval(pen: Pen, center: Point, across: F64, down: F64) {
  pen.begin_path()
  pen.ellipse(center.x, center.y, across, down, 0, 0, tau)
}

// The strings of bulbs hang in front of everything else.
pub fn paint_bulbs(pen: Pen) {
  bulbs = List.filled_by(81, index => {
    x = F64(index - 40) * 12.0
    vec2(x, -212.0 + 12.0 * (x / 192.0 * tau).sin().abs())
  })

  trace_line(pen, bulbs)
  stroke(pen, ink, 0.8)
  for bulb in bulbs {
    dot(pen, bulb, 4.5, "rgb(255 210 120 / 0.16)")
    dot(pen, bulb, 1.8, "#ffe7ad")
  }
}

// The base is marked with the mannequin's own left and right.
pub fn paint_stand(pen: Pen, stand: Stand) {
  top = stand.spot + vec3(0.0, 5.0, 0.0)
  trace_oval(pen, flatten(stand.spot), 62.0, 14.0)
  fill(pen, "#4a2917")
  stroke(pen, ink, 0.9)
  trace_oval(pen, flatten(top), 62.0, 14.0)
  fill(pen, "#7b4a27")
  stroke(pen, gold, 0.9)
  trace_line(pen, [flatten(top), flatten(stand.spot + stand_pole)])
  stroke(pen, "#8d87a3", 2.0)

  left = Facing { yaw: stand.yaw }.rotation().rotate(vec3(52.0, 0.0, 0.0))
  for (letter, spot) in [("L", top + left), ("R", top - left)] {
    dot(pen, flatten(spot), 6.0, ink)
    write(pen, letter, flatten(spot) + vec2(0.0, 0.5), 8.0, cream)
  }
}

// A tall looking glass, seen almost edge on, that stands between the two figures.
pub fn paint_mirror(pen: Pen) {
  (foot, center) = (vec2(14.0, -8.0), vec2(14.0, -105.0))
  trace_oval(pen, foot, 12.0, 3.0)
  fill(pen, gold)
  trace_line(pen, [foot, center])
  stroke(pen, gold, 2.5)

  trace_oval(pen, center, 13.0, 80.0)
  fill(pen, "#5676ad")
  stroke(pen, gold, 2.5)
  for drop in [-38.0, -28.0, 24.0] {
    trace_line(pen, [center + vec2(-6.0, drop + 7.0), center + vec2(6.0, drop - 7.0)])
    stroke(pen, "#cfe6ff", 1.5)
  }
}
