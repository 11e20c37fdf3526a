// In a rehearsal, a tag that says L or R is tied to each of her hands and feet.
// A point is where something is drawn, in centimeters right of and above the middle of the floor.
import math { tau }
import vectors { vec2 }
import ./rules/geometry { Point }
import ./rules/pose { Joint, Side }
import ./rules/puzzle { Puzzle }
import ./rules/sight { as_seen, bone_at, widest_rock }
import ./rules/skeleton { Bone, Part }
import ./scene { Figure, in_trunk }

pub const tag_radius = 6.5

const tagged: List<(Part, Side)> = [
  (:hand, :left), (:hand, :right), (:foot, :left), (:foot, :right),
]

const string_lengths = [13.0, 17.0, 22.0, 28.0, 35.0, 43.0, 52.0]
const directions = 16

// A tag's middle keeps to her half of the picture.
const lowest = vec2(-190.0, -20.0)
const highest = vec2(0.0, 190.0)

// `offset` leads from the knot to the middle of the tag.
pub data Tie { part: Part, side: Side, offset: Point }

// `is_knot_hidden` says that the hand or foot is behind another part of her just now.
pub data Tag { side: Side, center: Point, knot: Point, is_knot_hidden: Bool }

// Something for a tag to keep off. Each centimeter of overlap is as bad as `weight` of string.
data Obstacle { center: Point, radius: F64, weight: F64 }

// The way that an obstacle goes between two samples of her turn, as seen from a tag's knot.
data Sweep { obstacle: Obstacle, from: Point, to: Point }

fn Sweep.cost_at(self, offset: Point) -> F64 {
  way = @to - @from
  share = ((offset - @from).dot(way) / max(way.length_squared(), 1e-9)).clamp(0.0, 1.0)
  gap = (@from.mix(@to, share) - offset).length()
  @obstacle.weight * max(@obstacle.radius + tag_radius - gap, 0.0)
}

fn knot_on(her: Figure, bone: Bone) -> Point { as_seen(her.at + bone.along(0.8)).xy() }

pub fn Tie.tag_on(self, her: Figure) -> Tag {
  bone = her.body.bone(@part, @side)
  knot = knot_on(her, bone)
  is_knot_hidden = bone_at(her.body, knot - as_seen(her.at).xy())?.handle() != bone.handle()
  Tag { side: @side, center: knot + @offset, knot, is_knot_hidden }
}

// Each tag gets one offset for the whole of her turn, so that it never jumps about.
pub fn ties_for(puzzle: Puzzle) -> List<Tie> {
  // These reach to both ends of her turn, which is farther than her five angles go.
  samples = [-1.0, -0.5, 0.0, 0.5, 1.0].map(
    share => in_trunk(puzzle, puzzle.facing.turned(widest_rock * share))
  )

  var ties = List<Tie>()
  for (part, side) in tagged {
    knots = samples.map(her => knot_on(her, her.body.bone(part, side)))
    obstacles = samples.map(her => obstacles_around(her, side, ties))
    var sweeps = List<Sweep>()
    for now in 1..samples.size {
      for index, obstacle in obstacles[now] {
        from = obstacles[now - 1][index].center - knots[now - 1]
        sweeps.push(Sweep { obstacle, from, to: obstacle.center - knots[now] })
      }
    }

    ties.push(Tie { part, side, offset: best_offset(knots, sweeps) })
  }

  ties
}

// A joint is given room for a hint's ring. A tag also shuns the other side's hand and foot, which
// it could be thought to name.
fn obstacles_around(her: Figure, side: Side, ties: [Tie]) -> List<Obstacle> {
  var found = List<Obstacle>()
  for joint in Joint.all {
    center = as_seen(her.at + her.body.hinge(joint).pivot()).xy()
    found.push(Obstacle { center, radius: 10.0, weight: 50.0 })
  }

  for tie in ties {
    center = knot_on(her, her.body.bone(tie.part, tie.side)) + tie.offset
    found.push(Obstacle { center, radius: tag_radius + 2.0, weight: 50.0 })
  }

  for bone in her.body.bones {
    if bone.part is :hand | :foot {
      radius = if bone.side == side { 5.0 } else { 12.0 }
      found.push(Obstacle { center: knot_on(her, bone), radius, weight: 5.0 })
    }

    for share in [0.25, 0.5, 0.75, 1.0] {
      center = as_seen(her.at + bone.along(share)).xy()
      found.push(Obstacle { center, radius: bone.radius(share), weight: 0.5 })
    }
  }

  found
}

fn best_offset(knots: [Point], sweeps: [Sweep]) -> Point {
  var best: (F64, Point)? = none
  for length in string_lengths {
    if best is some((least, _)) and least <= length { break }
    for step in 0..directions {
      angle = tau * F64(step) / F64(directions)
      offset = vec2(angle.cos(), angle.sin()) * length
      if not knots.all(knot => is_in_her_half(knot + offset)) { continue }
      cost = length + sweeps.sum(sweep => sweep.cost_at(offset))
      if cost < (best?.0 else F64.infinity()) { best = (cost, offset) }
    }
  }

  (best else panic("a test shows that every puzzle has room for its tags")).1
}

fn is_in_her_half(point: Point) -> Bool {
  lowest.x <= point.x <= highest.x and lowest.y <= point.y <= highest.y
}
