import vectors { vec2 }
import ./samples { pose_of }

test "the nearest bone is the one that's seen" {
  // Turned to her left, she has her right side to the audience.
  body = Skeleton.posed(Pose.straight(), Facing { yaw: 90.0 })
  expect bone_at(body, vec2(0.0, -60.0)) == body.bone(:shin, :right)
  expect bone_at(body, vec2(0.0, 66.0)) == body.bone(:head, :middle)
  expect bone_at(body, vec2(40.0, 0.0)) is none
}

test "an elbow on the far side of her body doesn't show" {
  akimbo = pose_of([(:left_elbow, :to_hip), (:right_elbow, :to_hip)])
  expect not shows_while_rocking(akimbo, Facing { yaw: 90.0 }, :left_elbow)
  expect shows_while_rocking(akimbo, Facing { yaw: 90.0 }, :right_elbow)
  expect shows_while_rocking(akimbo, Facing {}, :left_elbow)
}

test "a shin that's folded behind its thigh is only clear from the side" {
  flamingo = pose_of([(:right_knee, :folded)])
  expect not is_clear(flamingo, Facing {}, :right_knee)
  expect is_clear(flamingo, Facing { yaw: 90.0 }, :right_knee)
}

test "a thigh doesn't show once it has turned behind its own knee" {
  kick = pose_of([(:left_hip, :back), (:left_knee, :folded)])
  facings = [-55.0, -45.0, -35.0, -25.0, -15.0].map(yaw => Facing { yaw, tilt: 180.0 })
  expect facings.map(it => is_clear(kick, it, :left_hip)) == [true, true, false, false, false]
}

test "a joint in plain view isn't clear if another position would look the same" {
  // Side on, her hand is drawn in much the same place whether it's on her hip or held out.
  akimbo = pose_of([(:right_elbow, :to_hip)])
  side_on = Facing { yaw: 90.0 }
  expect is_uncovered(Skeleton.posed(akimbo, side_on), :right_elbow)
  expect not is_clear(akimbo, side_on, :right_elbow)
}

test "a lean toward the audience is too slight to read" {
  leaning = pose_of([(:spine, :left)])
  expect not is_clear(leaning, Facing { yaw: -70.0, tilt: -90.0 }, :spine)
  expect is_clear(leaning, Facing {}, :spine)
}
