import ./pose { Joint }
import ./samples { pose_of, tapped }

test "standing straight, she's too tall to travel" {
  trunk = trunk_for(Pose.straight(), 0.0)

  // Her crown is 78 cm above the base of her spine, and her toes are 90.8 cm below it.
  expect trunk.size().y.is_near(78.0 + 90.8 + 2.0 * lining, 0.001)
  expect not can_travel(trunk)
  expect can_travel(trunk_for(pose_of([(:spine, :back)]), 0.0))
}

test "her trunk holds all of her" (taps: List<Joint>, tilt: u8) {
  trunk = trunk_for(tapped(taps), F64(tilt))
  for bone in Skeleton.posed(tapped(taps), Facing { tilt: F64(tilt) }).bones {
    for fraction in [0.0, 0.3, 0.7, 1.0] {
      expect trunk.expand(-bone.radius(fraction)).contains_point(bone.along(fraction))
    }
  }
}

test "a pose is tangled if one limb passes through another" {
  expect not is_tangled(Pose.straight())
  for joint in Joint.all {
    for bend in joint.bends() { expect not is_tangled(pose_of([(joint, bend)])) }
  }

  expect is_tangled(pose_of([(:spine, :back), (:left_hip, :back), (:left_knee, :folded)]))
}
