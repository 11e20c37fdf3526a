import ./pose { Joint }
import ./samples { every_puzzle, pose_of, tapped }
import ./skeleton { Part }

test "standing straight, she's too tall to travel" {
  trunk = trunk_for(Pose.straight(), 0.0)

  // Her crown is 78 cm above the base of her spine, and her toes are 90.8 cm below it.
  expect trunk.size().y.is_near(78.0 + 90.8 + 2.0 * lining, 0.001)
  expect not can_travel(trunk)
  expect can_travel(trunk_for(pose_of([(:spine, :back)]), 0.0))
}

test "her trunk holds all of her" (taps: List<Joint>, tilt: u8) {
  trunk = trunk_for(tapped(taps), F64(tilt))
  for bone in Skeleton.posed(tapped(taps), Facing { tilt: F64(tilt) }).bones {
    for fraction in [0.0, 0.3, 0.7, 1.0] {
      expect trunk.expand(-bone.radius(fraction)).contains_point(bone.along(fraction))
    }
  }
}

test "a pose is tangled if one limb passes through another" {
  expect not is_tangled(Pose.straight())
  for joint in Joint.all {
    for bend in joint.bends() { expect not is_tangled(pose_of([(joint, bend)])) }
  }

  expect is_tangled(pose_of([(:spine, :back), (:left_hip, :back), (:left_knee, :folded)]))
}

// The rest looks for tangles another way, with no help from `is_tangled`.
table is_joined(end: Part, other: Part) -> Bool {
  :head    | :neck               => true
  :forearm | :upper_arm or :hand => true
  :hand    | :forearm            => true
  :shin    | :thigh or :foot     => true
  :foot    | :shin               => true
  _        | _                   => false
}

// Takes each bone as a row of balls, and lets them press 2 cm into each other.
fn passes_through(a: Bone, b: Bone) -> Bool {
  within_reach = (a.part.reach.length() + b.part.reach.length()) / 2.0 + 23.0
  if (a.along(0.5) - b.along(0.5)).length() > within_reach { return false }

  fractions = List.filled_by(21, step => F64(step) / 20.0)
  balls = fractions.map(it => (b.along(it), b.radius(it)))
  fractions.any(it => {
    (center, radius) = (a.along(it), a.radius(it))
    balls.any(((other, size)) => (other - center).length() < radius + size - 2.0)
  })
}

fn tangles(pose: Pose) -> List<Text> {
  bones = Skeleton.posed(pose, Facing {}).bones
  var found = List<Text>()
  for end in bones.filter(bone => bone.part is :head | :forearm | :hand | :shin | :foot) {
    for other in bones {
      if other == end or (other.side == end.side and is_joined(end.part, other.part)) { continue }
      if passes_through(end, other) { found.push("{end.part.name} in {other.part.name}") }
    }
  }

  found
}

test "no city deals a pose that puts one part of her through another" {
  set_time_limit(120s)
  expect tangles(pose_of([(:spine, :forward), (:left_hip, :forward)])).has("head in shin")
  for puzzle in every_puzzle() { expect tangles(puzzle.target) == [] }
}
