// The canvas.
import browser
import ./game
import ./hand
import ./paint/picture
import ./rules/pose { Joint }
import ./scene { Scene, handles_for }

// A hidden tab gets no frames, so the show waits for it.
const longest_frame_ms = 250.0

fn animate(canvas: HTMLCanvasElement) {
  pen = canvas.get_context("2d") else return
  var last_frame = await Window.next_frame()
  loop {
    now = await Window.next_frame()
    game.advance(hand.shown_pose, min(now - last_frame, longest_frame_ms) / 1000.0)
    last_frame = now
    paint(canvas, pen)
  }
}

// The canvas gets a pixel for each of the screen's, so that its lines are sharp.
fn paint(canvas: HTMLCanvasElement, pen: CanvasRenderingContext2D) {
  (width, height) = (F64(canvas.client_width), F64(canvas.client_height))
  density = min(window.device_pixel_ratio, 2.0)
  columns = (width * density).to_int_clamped(1, 8192)
  rows = (height * density).to_int_clamped(1, 8192)
  if canvas.width != columns { canvas.width = columns }
  if canvas.height != rows { canvas.height = rows }

  var staged = Scene(game.round, game.movement)
  staged.handles = handles_for(game.round, game.movement, hand.shown_pose, hand.active_joint)
  pen.set_transform(density, 0, 0, density, 0, 0)
  picture.paint(pen, staged, width, height)
}

// Someone who can't see the stage is told her pose, and can play it as a game of memory.
fn description() -> Text {
  target = game.round.puzzle.target
  bends = Joint.all.filter(joint => target.is_bent(joint)).map(joint => target.describe(joint))
  match game.round.phase {
    :studying => "The contortionist in her trunk. {bends.join(". ")}."
    :building if game.round.is_rehearsal =>
      "The mannequin on its stand, beside the contortionist. Her pose is {bends.join(". ")}."
    :building => "The mannequin on its stand, beside a curtain that hides her."
    :revealed => "The mannequin is tried against her, in her trunk."
  }
}

pub view Stage() {
  <canvas
    role="img"
    aria-label={description()}
    class.on-joint={hand.active_joint is not none}
    on.mount={await animate(element)}
    on.pointerdown={hand.press(event)}
    on.pointermove={hand.move(event)}
    on.pointerup={hand.lift(event)}
    on.pointercancel={hand.cancel(event)}
    on.pointerleave={hand.leave()}
  ></canvas>
}
