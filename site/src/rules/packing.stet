// The room that a body takes up.
import extra/space
import extra/space/shapes
import ./geometry { Facing }
import ./pose { Pose }
import ./skeleton { Bone, Skeleton }

pub type Trunk = space.Bounds<F64>

const lining = 3.0

// The railway carries no trunk that's taller than this, or longer from corner to corner of its lid.
pub const tallest_trunk = 170.0
pub const widest_trunk = 200.0

// The smallest box that holds her, measured from the base of her spine, before she's turned.
pub fn trunk_for(pose: Pose, tilt: F64) -> Trunk {
  var box = Trunk.empty()
  for bone in Skeleton.posed(pose, Facing { tilt }).bones {
    for end in [0.0, 1.0] {
      box = box.union(space.Bounds.from_points([bone.along(end)]).expand(bone.radius(end)))
    }
  }

  box.expand(lining)
}

pub fn can_travel(trunk: Trunk) -> Bool {
  trunk.size().y <= tallest_trunk and trunk.size().xz().length() <= widest_trunk
}

// Even a contortionist can't put one limb through another.
pub fn is_tangled(pose: Pose) -> Bool {
  bones = Skeleton.posed(pose, Facing {}).bones
  ends = bones.filter(bone => bone.part is :head | :forearm | :hand | :shin | :foot)
  ends.any(end => bones.any(other => not is_same_limb(end, other) and overlap(end, other)))
}

fn is_same_limb(end: Bone, other: Bone) -> Bool {
  end.handle() == other.handle()
    or (end.part == :shin and other.part == :thigh and end.side == other.side)
}

// Flesh gives a little, so bones only overlap when they're pressed further together than this.
const give = 2.0

fn overlap(a: Bone, b: Bone) -> Bool {
  (start, end) = (b.start, b.end())
  for step in 0..=8 {
    fraction = F64(step) / 8.0
    point = a.along(fraction)
    gap = (shapes.closest_point_on_segment(point, start, end) - point).length()
    if gap < a.radius(fraction) + b.radius(0.5) - give { return true }
  }

  false
}
