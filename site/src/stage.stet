// The canvas.
import browser
import ./game
import ./paint/picture
import ./scene { Scene }

// A hidden tab gets no frames, so the show waits for it.
const longest_frame_ms = 250.0

fn animate(canvas: HTMLCanvasElement) {
  pen = canvas.get_context("2d") else return
  var last_frame = await Window.next_frame()
  loop {
    now = await Window.next_frame()
    game.advance(min(now - last_frame, longest_frame_ms) / 1000.0)
    last_frame = now
    paint(canvas, pen)
  }
}

// The canvas gets a pixel for each of the screen's, so that its lines are sharp.
fn paint(canvas: HTMLCanvasElement, pen: CanvasRenderingContext2D) {
  (width, height) = (F64(canvas.client_width), F64(canvas.client_height))
  density = min(window.device_pixel_ratio, 2.0)
  columns = (width * density).to_int_clamped(1, 8192)
  rows = (height * density).to_int_clamped(1, 8192)
  if canvas.width != columns { canvas.width = columns }
  if canvas.height != rows { canvas.height = rows }

  pen.set_transform(density, 0, 0, density, 0, 0)
  picture.paint(pen, Scene(game.round, game.movement), width, height)
}

pub view Stage() {
  <canvas role="img" aria-label="The stage" on.mount={await animate(element)}></canvas>
}
