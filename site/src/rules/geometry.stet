// Lengths are in centimeters, and angles in degrees. The x axis points to the audience's right,
// y points up, and z points at the audience.
import vectors { vec3 }
import extra/space

pub type Point = vectors.Vec2<F64>
pub type Vector = vectors.Vec3<F64>
pub type Rotation = space.Quat<F64>

// Turns about the vector's direction, by as many degrees as it is long.
pub fn rotation(degrees: Vector) -> Rotation {
  space.Quat.from_rotation_vector(degrees.map(angle => angle.to_radians()))
}

// A figure is tipped forward by `tilt`, and then turned to its own left by `yaw`.
// With neither, it stands upright and faces the audience.
pub data Facing { yaw: F64 = 0.0, tilt: F64 = 0.0 }

pub fn Facing.rotation(self) -> Rotation {
  rotation(vec3(0.0, @yaw, 0.0)).times(rotation(vec3(@tilt, 0.0, 0.0)))
}

pub fn Facing.turned(self, degrees: F64) -> Facing { Facing { ..self, yaw: @yaw + degrees } }

// The shorter turn from one yaw to another, from -180 to 180.
pub fn turn_between(from: F64, to: F64) -> F64 { (to - from + 180.0).floor_mod(360.0) - 180.0 }

expect turn_between(350.0, 10.0) == 20.0
expect turn_between(10.0, -90.0) == -100.0
