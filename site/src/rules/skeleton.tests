import ./pose { Bend, every_pose }
import ./samples { pose_of, tapped }

fn is_near(a: Vector, b: Vector) -> Bool { (a - b).length() < 0.001 }

// Measured from each bone's start to the next one's, so that a gap would show as well.
fn expect_limb_lengths(body: Skeleton) {
  spans: List<(Part, Part, F64)> = [
    (:upper_arm, :forearm, 26.401), (:forearm, :hand, 23.761), (:thigh, :shin, 39.0),
    (:shin, :foot, 37.0), (:shoulder, :upper_arm, 16.0), (:pelvis, :thigh, 10.296),
  ]
  for side in [Side.left, Side.right] {
    for (from, to, length) in spans {
      measured = (body.bone(to, side).start - body.bone(from, side).start).length()
      expect measured.is_near(length, 0.001)
    }
  }

  spine = body.bones.filter(bone => bone.side == :middle)
  var spine_length = 0.0
  for i in 1..spine.size {
    spine_length += (spine[i].start - spine[i - 1].start).length()
  }

  expect spine_length.is_near(66.0, 0.001)
}

test "limbs keep their lengths in every pose" {
  set_time_limit(120s)
  for pose in every_pose() {
    expect_limb_lengths(Skeleton.posed(pose, Facing { yaw: 37.0, tilt: 90.0 }))
  }
}

test "limbs keep their lengths while they swing" (from: List<Joint>, to: List<Joint>, step: u8) {
  partway = Posture.of(tapped(from)).toward(Posture.of(tapped(to)), F64(step) / 255.0)
  expect_limb_lengths(Skeleton(partway, Facing { yaw: F64(step) }))
}

test "every reflected pose is what a real mirror would show" {
  set_time_limit(120s)
  for pose in every_pose() {
    image = Skeleton.posed(pose.reflected(), Facing {})
    for bone in Skeleton.posed(pose, Facing {}).bones {
      other_side = Side.all[2 - Int(bone.side)]
      expect is_near(
        image.bone(bone.part, other_side).end(),
        bone.end().times(vec3(-1.0, 1.0, 1.0)),
      )
    }
  }
}

// How far the end of a joint's pointer moves from where it is when the figure stands straight.
fn shift(joint: Joint, bend: Bend) -> Vector {
  straight = Skeleton.posed(Pose.straight(), Facing {}).hinge(joint).pointer.end()
  Skeleton.posed(pose_of([(joint, bend)]), Facing {}).hinge(joint).pointer.end() - straight
}

test "each position bends the way that its name says" {
  // She faces the audience, so her left is the audience's right.
  expect Skeleton.posed(Pose.straight(), Facing {}).bone(:hand, :left).end().x > 60.0
  expect shift(:spine, :left).x > 30.0 and shift(:spine, :right).x < -30.0
  expect shift(:spine, :forward).z > 30.0 and shift(:spine, :back).z < -30.0
  expect shift(:left_elbow, :to_head).y > 30.0 and shift(:left_elbow, :to_hip).y < -10.0
  expect shift(:left_elbow, :forward).z > 30.0
  expect shift(:left_hip, :forward).z > 30.0 and shift(:left_hip, :back).z < -30.0
  expect is_near(shift(:left_hip, :out), vec3(39.0, 39.0, 0.0))
  expect shift(:left_knee, :half).z < -30.0 and shift(:left_knee, :folded).y > 60.0
}
