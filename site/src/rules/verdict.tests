import ./samples { pose_of }

fn her_pose() -> Pose {
  pose_of([(:spine, :left), (:left_elbow, :to_head), (:right_knee, :half)])
}

fn named(answer: Pose) -> List<Text> {
  mistakes(her_pose(), answer).map(found => "{found.joint.name} {found.kind.name}")
}

test "the same pose fits" {
  expect judge(her_pose(), her_pose()) == :fits
  expect named(her_pose()).is_empty()
}

test "a pose that's its own reflection fits, and isn't called mirrored" {
  bow = pose_of([(:spine, :forward)])
  expect judge(bow, bow.reflected()) == :fits
}

test "exchanging every joint is a mirror image" {
  answer = pose_of([(:spine, :right), (:right_elbow, :to_head), (:left_knee, :half)])
  expect judge(her_pose(), answer) == :mirrored
  expect named(answer).size == 5
}

test "exchanging the limbs but not the lean isn't a mirror image" {
  answer = pose_of([(:spine, :left), (:right_elbow, :to_head), (:left_knee, :half)])
  expect judge(her_pose(), answer) == :jammed
}

test "each kind of mistake is told from the others" {
  answer = pose_of([(:spine, :back), (:right_elbow, :to_head), (:left_hip, :out)])
  expect named(answer) == [
    "spine wrong_bend",
    "left_elbow swapped",
    "right_elbow swapped",
    "left_hip extra",
    "right_knee forgotten",
  ]
}

test "a different bend on the other side isn't a swap" {
  answer = pose_of([(:spine, :left), (:left_elbow, :to_head), (:left_knee, :folded)])
  expect named(answer) == ["left_knee extra", "right_knee forgotten"]
}
