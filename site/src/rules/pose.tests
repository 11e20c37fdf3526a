import ./samples { pose_of, tapped }

expect every_pose().size == 5 * 4 * 4 * 4 * 4 * 3 * 3

test "taps go through each of a joint's positions, and back to straight" {
  for joint in Joint.all {
    count = joint.bends().size
    seen = List.filled_by(count, taps => tapped(List.filled(taps, joint)).at(joint))
    expect seen == joint.bends()
    expect tapped(List.filled(count, joint)) == Pose.straight()
  }
}

test "a reflection exchanges the limbs, and reverses a lean" {
  original = pose_of([(:spine, :left), (:left_elbow, :to_hip), (:right_hip, :out)])
  expected = pose_of([(:spine, :right), (:right_elbow, :to_hip), (:left_hip, :out)])
  expect original.reflected() == expected
  expect original.bend_count() == 3
}
