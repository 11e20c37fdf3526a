// Poses and puzzles for other tests to use.
import ./pose { Bend, Joint, Pose, every_pose }
import ./puzzle { Puzzle }
import ./tour { City }

pub fn pose_of(bends: [(Joint, Bend)]) -> Pose {
  var built = Pose.straight()
  for (joint, bend) in bends { built = built.bent(joint, bend) }
  built
}

// The pose that a player gets by tapping these joints in turn.
pub fn tapped(joints: [Joint]) -> Pose {
  var built = Pose.straight()
  for joint in joints { built = built.bent(joint, built.next_bend(joint)) }
  built
}

// There are only a few thousand puzzles that can be dealt, so a test can try them all.
pub fn every_puzzle() -> List<Puzzle> {
  poses = every_pose()
  var puzzles = List<Puzzle>()
  for city in City.all {
    for is_flipped in [false, true] {
      puzzles += poses.filter_map(pose => Puzzle.of(city, pose, is_flipped))
    }
  }

  puzzles
}
