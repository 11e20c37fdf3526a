// Paints the marks that point out wrong joints, and her left and right.
import browser
import vectors { vec2 }
import ../rules/geometry { Point }
import ../rules/pose { Joint }
import ../rules/verdict { MistakeKind }
import ../scene { Correction, Figure }
import ../tags { Tag, tag_radius }
import ./brush { Pen, cream, dot, flatten, ink, on_canvas, stroke, trace_circle, trace_line, write }

// The list beside the stage uses these colors too.
pub table color_of(kind: MistakeKind) -> Literal {
  :swapped    => "#8ec5ff"
  :forgotten  => "#ff8585"
  :extra      => "#c9f26b"
  :wrong_bend => "#e5a3ff"
}

// Shows where each wrong limb of the mannequin should have gone.
pub fn paint_ghosts(pen: Pen, mannequin: Figure, corrections: [Correction]) {
  for correction in corrections {
    color = color_of(correction.mistake.kind)
    last = correction.bones.last() else continue
    path = correction.bones.map(bone => bone.start) + [last.end()]

    pen.save()
    trace_line(pen, path.map(point => flatten(mannequin.at + point)))
    pen.global_alpha = 0.3
    stroke(pen, color, 9.0)
    pen.global_alpha = 1
    pen.set_line_dash([2.0, 3.5])
    stroke(pen, color, 1.5)
    trace_circle(pen, flatten(mannequin.at + last.end()), max(last.part.end_radius, 4.5))
    stroke(pen, color, 1.5)
    pen.restore()
  }
}

pub fn paint_ring(pen: Pen, figure: Figure, joint: Joint, kind: MistakeKind) {
  trace_circle(pen, pivot_of(figure, joint), 6.5)
  stroke(pen, ink, 3.6)
  stroke(pen, color_of(kind), 2.0)
}

fn pivot_of(figure: Figure, joint: Joint) -> Point {
  flatten(figure.at + figure.body.hinge(joint).pivot())
}

// Rings each wrong joint, and numbers it as the list does.
pub fn paint_rings(pen: Pen, figure: Figure, corrections: [Correction]) {
  pivots = corrections.map(it => pivot_of(figure, it.mistake.joint))
  var taken = copy pivots
  for index, correction in corrections {
    paint_ring(pen, figure, correction.mistake.joint, correction.mistake.kind)

    tag = roomiest_spot(pivots[index], taken)
    taken.push(tag)
    dot(pen, tag, 6.6, ink)
    dot(pen, tag, 5.8, color_of(correction.mistake.kind))
    write(pen, "{index + 1}", tag + vec2(0.0, 0.4), 9.0, ink)
  }
}

// Finds a place for a number on the edge of its ring, as far as it can be from the other marks.
fn roomiest_spot(pivot: Point, taken: [Point]) -> Point {
  others = taken.filter(other => other != pivot)
  spots = [vec2(9.0, -9.0), vec2(-9.0, -9.0), vec2(9.0, 9.0), vec2(-9.0, 9.0)].map(it => pivot + it)
  spots.max_by(spot => others.map(other => (other - spot).length()).min() else 0.0) else pivot
}

// A string is dotted while its hand or foot is out of sight.
pub fn paint_tags(pen: Pen, tags: [Tag]) {
  for tag in tags {
    pen.save()
    if tag.is_knot_hidden { pen.set_line_dash([0.1, 2.6]) }
    trace_line(pen, [on_canvas(tag.knot), on_canvas(tag.center)])
    stroke(pen, ink, 1.8)
    stroke(pen, cream, 0.9)
    pen.restore()
  }

  for tag in tags {
    center = on_canvas(tag.center)
    dot(pen, center, tag_radius, cream)
    dot(pen, center, tag_radius - 0.7, ink)
    write(pen, if tag.side == :left { "L" } else { "R" }, center + vec2(0.0, 0.6), 9.5, cream)
  }
}
