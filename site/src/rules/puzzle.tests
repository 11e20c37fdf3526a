import vectors { vec3 }
import extra/space/shapes
import ./geometry { Vector }
import ./samples { every_puzzle, pose_of }
import ./skeleton { Bone, Skeleton }

test "every city has plenty of poses to choose from" {
  set_time_limit(120s)
  poses = every_pose().filter(pose => pose.is_bent(:spine))
  for city in City.all {
    for is_flipped in [false, true] {
      expect poses.count(pose => Puzzle.of(city, pose, is_flipped) is not none) >= 20
    }
  }
}

test "a pose that looks the same in a mirror is refused" {
  both_elbows = pose_of([(:spine, :back), (:left_elbow, :to_head), (:right_elbow, :to_head)])
  expect Puzzle.of(:vienna, both_elbows) is none
}

test "a pose is refused if a bent arm only peeps past the edge of her body" {
  // At best, this left hand is a speck between the outlines of her two legs.
  peeping =
    pose_of([(:spine, :back), (:left_elbow, :to_head), (:right_elbow, :forward), (:left_hip, :out)])
  expect Puzzle.of(:kyoto, peeping) is none
}

test "a deal is one of the puzzles that these tests try, and the seed varies it" {
  set_time_limit(120s)
  tried = every_puzzle()
  for city in City.all {
    dealt = List.filled_by(12, seed => Puzzle.deal(city, seed))
    expect dealt.all(puzzle => tried.has(puzzle))
    expect dealt.any(it => it.target != dealt[0].target)
    expect dealt.any(it => it.facing != dealt[0].facing)
  }
}

// The rest works out what the audience sees another way, with no help from sight.stet.
const toward_audience = vec3(0.0, 0.224951, 0.974370)

// Walks along the line of sight, from the point to the audience.
fn is_behind(point: Vector, bone: Bone) -> Bool {
  (start, end) = (bone.start, bone.end())
  thinnest = min(bone.part.start_radius, bone.part.end_radius)
  var distance = 12.0
  while distance < 200.0 {
    step = point + toward_audience * distance
    gap = (shapes.closest_point_on_segment(step, start, end) - step).length()
    if gap < thinnest - 0.2 { return true }
    distance += max(gap - thinnest, 1.0)
  }

  false
}

fn is_around(bone: Bone, joint: Joint) -> Bool {
  match joint.kind {
    :spine => bone.part is :belly | :chest | :shoulder
    :hip => bone.part is :belly | :pelvis
    :elbow | :knee => false
  }
}

fn is_in_sight(pose: Pose, facing: Facing, joint: Joint) -> Bool {
  body = Skeleton.posed(pose, facing)
  hinge = body.hinge(joint)
  body.bones.all(bone => {
    is_own = bone == hinge.above or bone == hinge.below or is_around(bone, joint)
    (is_own or not is_behind(hinge.pivot(), bone))
      and (bone == hinge.pointer or not is_behind(hinge.pointer.along(0.7), bone))
  })
}

fn is_distinct(pose: Pose, facing: Facing, joint: Joint) -> Bool {
  shown = Skeleton.posed(pose, facing).hinge(joint).pointer.end()
  joint.bends().filter(bend => bend != pose.at(joint)).all(bend => {
    apart = Skeleton.posed(pose.bent(joint, bend), facing).hinge(joint).pointer.end() - shown
    across = apart - toward_audience * apart.dot(toward_audience)
    across.length() >= if joint == :spine { 26.0 } else { 14.0 }
  })
}

test "in every puzzle, each bent joint is in sight and unlike its other positions at two angles" {
  set_time_limit(5m)
  for puzzle in every_puzzle() {
    pose = puzzle.target
    facings = [-20.0, -10.0, 0.0, 10.0, 20.0].map(degrees => puzzle.facing.turned(degrees))
    for joint in Joint.all.filter(it => pose.is_bent(it)) {
      expect facings.count(it => is_in_sight(pose, it, joint) and is_distinct(pose, it, joint)) >= 2
    }
  }
}

test "the clearest angle shows the most bends, and is the nearest to the middle of those" {
  // Every angle shows all of this pose.
  expect Puzzle.deal(:paris, 41).clearest_angle() == 2

  for city in City.all {
    for seed in 0..12 {
      puzzle = Puzzle.deal(city, seed)
      bent = Joint.all.filter(joint => puzzle.target.is_bent(joint))
      ranks = angle_degrees.map(degrees => {
        hidden =
          bent.count(joint => not is_clear(puzzle.target, puzzle.facing.turned(degrees), joint))
        (hidden, degrees.abs())
      })

      expect ranks.all(rank => ranks[puzzle.clearest_angle()] <= rank)
    }
  }
}
