// Paints her trunk. The walls that face the audience are left off, so they never hide her.
import browser
import vectors { vec3 }
import ../rules/geometry { Facing, Vector }
import ../scene { PlacedTrunk }
import ./brush { Pen, dot, fill, flatten, gold, stroke, trace_line }

// A wall's two corners on the floor. Seen from outside, `from` is on the left.
data Wall { from: Vector, to: Vector, height: F64 }

fn corners(trunk: PlacedTrunk) -> List<Vector> {
  turn = Facing { yaw: trunk.yaw }.rotation()
  (x, z) = (trunk.size.x / 2.0, trunk.size.z / 2.0)
  flat = [vec3(-x, 0.0, z), vec3(x, 0.0, z), vec3(x, 0.0, -z), vec3(-x, 0.0, -z)]
  flat.map(corner => trunk.spot + turn.rotate(corner))
}

fn walls(trunk: PlacedTrunk) -> List<Wall> {
  floor = corners(trunk)
  List.filled_by(4, i => Wall { from: floor[i], to: floor[(i + 1) % 4], height: trunk.size.y })
}

fn Wall.faces_audience(self) -> Bool { @from.x < @to.x }

fn Wall.width(self) -> F64 { (@to - @from).length() }

// Lets `decorate` draw flat on the wall, in centimeters from its top corner, and then shades it.
fn on_wall(pen: Pen, wall: Wall, color: Str, decorate: fn()) {
  corner = flatten(wall.from + vec3(0.0, wall.height, 0.0))
  along = (wall.to - wall.from).normalize_or_zero()
  (across, down) = (flatten(along), flatten(vec3(0.0, -1.0, 0.0)))

  pen.save()
  pen.transform(across.x, across.y, down.x, down.y, corner.x, corner.y)
  pen.begin_path()
  pen.rect(0, 0, wall.width(), wall.height)
  fill(pen, color)
  pen.clip()
  decorate()
  pen.fill_style = "rgb(20 4 24 / {0.18 + 0.18 * along.z * -along.x.sign()})"
  pen.fill_rect(0, 0, wall.width(), wall.height)
  pen.restore()
  paint_edging(pen, wall)
}

fn paint_edging(pen: Pen, wall: Wall) {
  up = vec3(0.0, wall.height, 0.0)
  outline = [wall.from, wall.to, wall.to + up, wall.from + up].map(flatten)
  trace_line(pen, outline)
  pen.close_path()
  stroke(pen, "#3a1d10", 3.4)
  stroke(pen, "#c9973f", 1.5)
  for corner in outline { dot(pen, corner, 2.2, gold) }
}

fn paint_quilting(pen: Pen, wall: Wall) {
  pen.begin_path()
  for step in -10..20 {
    x = F64(step) * 20.0
    for slant in [-wall.height, wall.height] {
      pen.move_to(x, 0)
      pen.line_to(x + slant, wall.height)
    }
  }

  stroke(pen, "#651530", 0.9)
}

pub fn paint_inside(pen: Pen, trunk: PlacedTrunk) {
  trace_line(pen, corners(trunk).map(flatten))
  pen.close_path()
  fill(pen, "#962642")
  stroke(pen, "#3a1d10", 3.4)
  stroke(pen, "#c9973f", 1.5)
  for wall in walls(trunk) {
    if not wall.faces_audience() { on_wall(pen, wall, "#841e3b", () => paint_quilting(pen, wall)) }
  }
}
