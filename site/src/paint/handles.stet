// Paints the places where the mannequin can be taken hold of.
import browser
import vectors { vec2 }
import ../grip { stop_radius }
import ../rules/pose { Joint }
import ../scene { Figure, Handles }
import ./brush { Pen, cream, dot, fill, flatten, ink, on_canvas, stroke, trace_circle, write }

const highlight = "#7df0dc"

pub fn paint(pen: Pen, mannequin: Figure, handles: Handles) {
  base = flatten(mannequin.at)
  for stop in handles.stops {
    trace_circle(pen, base + on_canvas(stop), stop_radius)
    fill(pen, "rgb(125 240 220 / 0.25)")
    stroke(pen, highlight, 0.8)
  }

  for joint in Joint.all {
    pivot = base + flatten(mannequin.body.hinge(joint).pivot())
    radius = if joint == handles.active { 4.4 } else { 2.6 }
    dot(pen, pivot, radius + 1.0, ink)
    dot(pen, pivot, radius, highlight)
  }

  write(pen, handles.caption, vec2(base.x, -189.0), 9.0, cream)
}
