// Poses for other tests to use.
import ./pose { Bend, Joint, Pose }

pub fn pose_of(bends: [(Joint, Bend)]) -> Pose {
  var built = Pose.straight()
  for (joint, bend) in bends { built = built.bent(joint, bend) }
  built
}

// The pose that a player gets by tapping these joints in turn.
pub fn tapped(joints: [Joint]) -> Pose {
  var built = Pose.straight()
  for joint in joints { built = built.bent(joint, built.next_bend(joint)) }
  built
}
