// The angles of the joints. Unlike a pose, a posture can be partway between two clicks.
import vectors { vec3 }
import ./geometry { Vector }
import ./pose { Bend, Joint, JointKind, Pose }

pub type Posture { angles: List<Vector> }

// The turn that each position gives a joint on the left side, in the frame of the bone above it.
table left_angle(kind: JointKind, bend: Bend) -> Vector {
  :spine | :forward => vec3(95.0, 0.0, 0.0)
  :spine | :back    => vec3(-125.0, 0.0, 0.0)
  :spine | :left    => vec3(0.0, 0.0, -70.0)
  :spine | :right   => vec3(0.0, 0.0, 70.0)
  :elbow | :to_head => vec3(0.0, 0.0, 125.0)
  :elbow | :forward => vec3(-42.0, -91.0, 0.0)
  :elbow | :to_hip  => vec3(0.0, 0.0, -100.0)
  :hip   | :forward => vec3(-105.0, 0.0, 0.0)
  :hip   | :out     => vec3(0.0, 0.0, 90.0)
  :hip   | :back    => vec3(85.0, 0.0, 0.0)
  :knee  | :half    => vec3(85.0, 0.0, 0.0)
  :knee  | :folded  => vec3(145.0, 0.0, 0.0)
  _      | _        => vec3(0.0, 0.0, 0.0)
}

fn angle_for(joint: Joint, bend: Bend) -> Vector {
  angle = left_angle(joint.kind, bend)
  if joint.side == :right { vec3(angle.x, -angle.y, -angle.z) } else { angle }
}

pub fn Posture.of(pose: Pose) -> Posture {
  Posture { angles: Joint.all.map(joint => angle_for(joint, pose.at(joint))) }
}

pub fn Posture.angle(self, joint: Joint) -> Vector { @angles[Int(joint)] }

// Blending angles, and not points, is what keeps a limb's length while it swings.
pub fn Posture.toward(self, goal: Posture, fraction: F64) -> Posture {
  Posture { angles: Joint.all.map(joint => @angle(joint).mix(goal.angle(joint), fraction)) }
}
