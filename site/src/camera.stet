// Fits the stage into a canvas of any shape.
import vectors { vec2 }
import ./rules/geometry { Point }

// Each figure stands this far from the middle of the stage.
pub const stand_offset = 108.0

const stage_width = 440.0
const close_up_width = 220.0
const stage_height = 262.0
const middle_height = 95.0

// `origin` is the pixel at the middle of the floor, and `scale` is in pixels to a centimeter.
pub data Camera { origin: Point, scale: F64 }

// `focus` runs from -1, for her, through 0, for both, to 1, for the mannequin.
// It makes no difference to a canvas that's wide enough for both at full height.
pub fn Camera.new(width: F64, height: F64, focus: F64) -> Camera {
  needed = stage_width + (close_up_width - stage_width) * focus.abs()
  scale = min(height / stage_height, width / needed)
  room_to_pan = max(stage_width - width / scale, 0.0) / 2.0
  pan = (focus * stand_offset).clamp(-room_to_pan, room_to_pan)
  Camera { origin: vec2(width / 2.0 - pan * scale, height / 2.0 + middle_height * scale), scale }
}

expect Camera(880.0, 524.0, 1.0) == Camera { origin: vec2(440.0, 452.0), scale: 2.0 }
expect Camera(220.0, 262.0, 1.0) == Camera { origin: vec2(2.0, 226.0), scale: 1.0 }
expect Camera(220.0, 262.0, 0.0).scale == 0.5
