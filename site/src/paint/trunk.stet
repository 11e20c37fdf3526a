// Paints her trunk. The walls that face the audience are left off until she's packed.
import browser
import vectors { vec2, vec3 }
import ../rules/geometry { Facing, Vector }
import ../scene { PlacedTrunk }
import ./brush { Pen, cream, dot, fill, flatten, gold, stroke, trace_line, write }

const leather = "#1f6b70"
const lid_thickness = 9.0

// A wall's two corners on the floor. Seen from outside, `from` is on the left.
data Wall { from: Vector, to: Vector, height: F64 }

fn corners(trunk: PlacedTrunk) -> List<Vector> {
  turn = Facing { yaw: trunk.yaw }.rotation()
  (x, z) = (trunk.size.x / 2.0, trunk.size.z / 2.0)
  flat = [vec3(-x, 0.0, z), vec3(x, 0.0, z), vec3(x, 0.0, -z), vec3(-x, 0.0, -z)]
  flat.map(corner => trunk.spot + turn.rotate(corner))
}

fn walls(trunk: PlacedTrunk) -> List<Wall> {
  floor = corners(trunk)
  List.filled_by(4, i => Wall { from: floor[i], to: floor[(i + 1) % 4], height: trunk.size.y })
}

fn Wall.faces_audience(self) -> Bool { @from.x < @to.x }

fn Wall.width(self) -> F64 { (@to - @from).length() }

// Lets `decorate` draw flat on the wall, in centimeters from its top corner, and then shades it.
fn on_wall(pen: Pen, wall: Wall, color: Str, decorate: fn()) {
  up = vec3(0.0, wall.height, 0.0)
  corner = flatten(wall.from + up)
  along = (wall.to - wall.from).normalize_or_zero()
  (across, down) = (flatten(along), flatten(vec3(0.0, -1.0, 0.0)))

  pen.save()
  pen.transform(across.x, across.y, down.x, down.y, corner.x, corner.y)
  pen.begin_path()
  pen.rect(0, 0, wall.width(), wall.height)
  fill(pen, color)
  pen.clip()
  decorate()
  pen.fill_style = "rgb(20 4 24 / {0.11 + 0.11 * along.z * -along.x.sign()})"
  pen.fill_rect(0, 0, wall.width(), wall.height)
  pen.restore()
  paint_edging(pen, [wall.from, wall.to, wall.to + up, wall.from + up])
}

fn paint_edging(pen: Pen, panel: [Vector]) {
  outline = panel.map(flatten)
  trace_line(pen, outline)
  pen.close_path()
  stroke(pen, "#3a1d10", 3.4)
  stroke(pen, "#c9973f", 1.5)
  for corner in outline { dot(pen, corner, 2.2, gold) }
}

fn paint_quilting(pen: Pen, wall: Wall) {
  pen.begin_path()
  for step in -10..20 {
    x = F64(step) * 20.0
    for slant in [-wall.height, wall.height] {
      pen.move_to(x, 0)
      pen.line_to(x + slant, wall.height)
    }
  }

  stroke(pen, "#651530", 0.9)
}

pub fn paint_inside(pen: Pen, trunk: PlacedTrunk) {
  trace_line(pen, corners(trunk).map(flatten))
  fill(pen, "#962642")
  paint_edging(pen, corners(trunk))
  for wall in walls(trunk) {
    if not wall.faces_audience() {
      on_wall(pen, wall, "#841e3b", () => paint_quilting(pen, wall))
    }
  }
}

pub fn paint_outside(pen: Pen, trunk: PlacedTrunk) {
  front = walls(trunk).filter(wall => wall.faces_audience() and trunk.front_raised > 0.0)
  broadest = front.max_by(wall => wall.to.x - wall.from.x)
  for wall in front {
    on_wall(pen, Wall { ..wall, height: wall.height * trunk.front_raised }, leather, () => {
      paint_straps(pen, wall)
      if wall == broadest { paint_label(pen, wall, trunk.destination) }
    })
  }

  if trunk.lid_gap is some(gap) { paint_lid(pen, trunk, gap) }
}

fn paint_straps(pen: Pen, wall: Wall) {
  for x in [wall.width() * 0.18, wall.width() * 0.82] {
    trace_line(pen, [vec2(x, 0.0), vec2(x, wall.height)])
    stroke(pen, "#6b3d1e", 7.0)
    pen.begin_path()
    pen.round_rect(x - 5.0, 10, 10, 12, 2)
    stroke(pen, gold, 2.0)
  }
}

fn paint_label(pen: Pen, wall: Wall, destination: Str) {
  size = min(wall.width(), 130.0) / 100.0
  pen.save()
  pen.translate(wall.width() / 2.0, wall.height / 2.0)
  pen.rotate(-0.14)
  pen.scale(size, size)
  pen.begin_path()
  pen.round_rect(-41, -19, 82, 38, 5)
  stroke(pen, cream, 5.0)
  fill(pen, cream)
  stroke(pen, "#b3203f", 1.0)
  write(pen, "PACKED IN", vec2(0.0, -11.0), 6.0, leather)
  write(pen, destination.upper_ascii(), vec2(0.0, 1.0), 12.5, "#b3203f")
  write(pen, "HANDLE WITH CARE", vec2(0.0, 12.5), 5.0, leather)
  pen.restore()
}

fn paint_lid(pen: Pen, trunk: PlacedTrunk, gap: F64) {
  lid = PlacedTrunk {
    ..trunk,
    size: vec3(trunk.size.x, lid_thickness, trunk.size.z),
    spot: trunk.spot + vec3(0.0, trunk.size.y + gap, 0.0),
  }

  for wall in walls(lid) {
    if wall.faces_audience() { on_wall(pen, wall, leather, () => paint_straps(pen, wall)) }
  }

  up = vec3(0.0, lid_thickness, 0.0)
  top = corners(lid).map(corner => corner + up)
  trace_line(pen, top.map(flatten))
  fill(pen, "#27838a")
  paint_edging(pen, top)

  hook = flatten(lid.spot + up)
  trace_line(pen, [hook, hook - vec2(0.0, 500.0)])
  stroke(pen, "#c8a673", 1.4)
  dot(pen, hook, 2.6, gold)
}
