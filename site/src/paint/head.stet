// Paints a head. Its face and hair are the plainest sign of which way a figure is turned.
import browser
import math { pi }
import vectors { vec3 }
import ../rules/geometry { Vector }
import ../rules/sight { as_seen }
import ../rules/skeleton { Bone }
import ./brush { Pen, dot, fill, flatten, gold, ink, on_canvas }
import ./figure { Costume }

// `toward` leads from the middle of the head to the mark.
pub data Mark { toward: Vector, radius: F64, color: Text }

pub const bun = Mark { toward: vec3(0.0, 0.62, -0.85), radius: 4.8, color: "#b5421a" }

const eyes = [
  Mark { toward: vec3(-0.36, 0.08, 0.9), radius: 1.35, color: ink },
  Mark { toward: vec3(0.36, 0.08, 0.9), radius: 1.35, color: ink },
]

const makeup = [
  Mark { toward: vec3(-0.56, -0.24, 0.72), radius: 2.0, color: "#f08c82" },
  Mark { toward: vec3(0.56, -0.24, 0.72), radius: 2.0, color: "#f08c82" },
  Mark { toward: vec3(-0.1, -0.48, 0.82), radius: 1.0, color: "#c21f45" },
  Mark { toward: vec3(0.0, -0.52, 0.82), radius: 1.2, color: "#c21f45" },
  Mark { toward: vec3(0.1, -0.48, 0.82), radius: 1.0, color: "#c21f45" },
  Mark { toward: vec3(-0.3, 0.72, 0.6), radius: 1.1, color: gold },
  Mark { toward: vec3(0.0, 0.74, 0.66), radius: 1.7, color: gold },
  Mark { toward: vec3(0.3, 0.72, 0.6), radius: 1.1, color: gold },
]

data Coloring { face: Text, nose: Text, hair: Text }

table coloring(costume: Costume) -> Coloring {
  :contortionist => Coloring { face: "#f8c9a4", nose: "#e6a07c", hair: "#d2561f" }
  :mannequin     => Coloring { face: "#efcd92", nose: "#b98449", hair: "#9a6234" }
}

pub fn paint(pen: Pen, head: Bone, costume: Costume) {
  colors = coloring(costume)
  var knobs: List<Mark> = [Mark { toward: vec3(0.0, -0.16, 1.02), radius: 1.5, color: colors.nose }]
  var marks: List<Mark> = eyes
  if costume == :contortionist {
    knobs.push(bun)
    marks += makeup
  }

  center = flatten(head.end())
  for knob in knobs {
    paint_mark(pen, head, Mark { ..knob, radius: knob.radius + 0.9, color: ink })
  }

  dot(pen, center, head.part.end_radius + 0.9, ink)
  for knob in knobs { paint_mark(pen, head, knob) }
  dot(pen, center, head.part.end_radius, colors.face)
  paint_hair(pen, head, colors.hair)
  for mark in marks + knobs {
    if as_seen(head.turn.rotate(mark.toward)).z > 0.15 { paint_mark(pen, head, mark) }
  }
}

fn paint_mark(pen: Pen, head: Bone, mark: Mark) {
  spot = head.end() + head.turn.rotate(mark.toward) * head.part.end_radius
  dot(pen, flatten(spot), mark.radius, mark.color)
}

// Hair covers half of the ball, which looks like a half circle joined to half an ellipse.
fn paint_hair(pen: Pen, head: Bone, color: Str) {
  (center, radius) = (flatten(head.end()), head.part.end_radius)
  crown = as_seen(head.turn.rotate(vec3(0.0, 0.85, -0.53)))
  toward = on_canvas(crown.xy())
  heading = toward.y.atan2(toward.x)
  pen.begin_path()
  pen.arc(center.x, center.y, radius, heading - pi / 2.0, heading + pi / 2.0)
  pen.ellipse(
    center.x,
    center.y,
    radius * crown.z.abs(),
    radius,
    heading,
    pi / 2.0,
    -pi / 2.0,
    crown.z < 0.0,
  )
  fill(pen, color)
}
