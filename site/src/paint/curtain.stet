// Paints the curtain that hides her while the player works.
import browser
import vectors { vec2 }
import ../scene { her_spot }
import ./brush { Pen, cream, fill, gold, ink, stroke, write }

const folds = 12
const fold_width = 17.4

// The curtain's hem, when it's down and when it's out of sight above the tallest canvas.
const lowered_hem = 27.0
const raised_hem = -420.0

pub fn paint(pen: Pen, lowered: F64) {
  if lowered <= 0.0 { return }
  hem = raised_hem + (lowered_hem - raised_hem) * lowered
  for fold in 0..folds {
    paint_fold(pen, her_spot.x + F64(fold - folds / 2) * fold_width, hem)
  }

  sign = vec2(her_spot.x, hem - 135.0)
  pen.begin_path()
  pen.round_rect(sign.x - 52.0, sign.y - 21.0, 104, 42, 5)
  fill(pen, ink)
  stroke(pen, gold, 1.2)
  write(pen, "QUIET, PLEASE", sign - vec2(0.0, 6.0), 10.5, gold)
  write(pen, "She is holding the pose", sign + vec2(0.0, 8.0), 7.5, cream)
}

fn paint_fold(pen: Pen, left: F64, hem: F64) {
  // The folds overlap a little, so that nothing shows between them.
  right = left + fold_width + 1.0
  velvet = pen.create_linear_gradient(left, 0, right, 0)
  velvet.add_color_stop(0, "#4c0c22")
  velvet.add_color_stop(0.4, "#96203d")
  velvet.add_color_stop(1, "#4c0c22")

  pen.begin_path()
  pen.move_to(left, hem)
  pen.quadratic_curve_to((left + right) / 2.0, hem + 6.0, right, hem)
  stroke(pen, gold, 3.5)
  pen.line_to(right, raised_hem)
  pen.line_to(left, raised_hem)
  pen.fill_style = velvet
  pen.fill()
}
