// Fits the stage into a canvas of any shape.
import vectors { vec2 }
import ./rules/geometry { Point }

// Each figure stands this far from the middle of the stage.
pub const stand_offset = 96.0

const stage_width = 400.0
const close_up_width = 208.0
const stage_height = 240.0
const middle_height = 90.0

// This one is in pixels.
const narrowest_wide_shot = 560.0

// `origin` is the pixel at the middle of the floor, and `scale` is in pixels to a centimeter.
pub data Camera { origin: Point, scale: F64 }

// `focus` runs from -1, for her, through 0, for both, to 1, for the mannequin.
// It only matters on a small canvas, since a larger one always shows both.
pub fn Camera.new(width: F64, height: F64, focus: F64) -> Camera {
  lean = if width < narrowest_wide_shot { focus } else { 0.0 }
  needed = stage_width + (close_up_width - stage_width) * lean.abs()
  scale = min(height / stage_height, width / needed)
  origin = vec2(width / 2.0 - lean * stand_offset * scale, height / 2.0 + middle_height * scale)
  Camera { origin, scale }
}

// What a pixel shows, in centimeters right of and above the middle of the floor.
pub fn Camera.spot_at(self, x: F64, y: F64) -> Point {
  vec2(x - @origin.x, @origin.y - y) * (1.0 / @scale)
}

expect Camera(800.0, 500.0, 1.0) == Camera { origin: vec2(400.0, 430.0), scale: 2.0 }
expect Camera(300.0, 240.0, 1.0) == Camera { origin: vec2(54.0, 210.0), scale: 1.0 }
expect Camera(300.0, 240.0, 0.0).scale == 0.75
