import vectors { vec3 }
import extra/space/shapes
import ./geometry { Vector }
import ./samples { pose_of }
import ./skeleton { Bone, Skeleton }

test "every city has plenty of poses to choose from" {
  set_time_limit(120s)
  poses = every_pose().filter(pose => pose.is_bent(:spine))
  for city in City.all {
    for is_flipped in [false, true] {
      expect poses.count(pose => Puzzle.of(city, pose, is_flipped) is not none) >= 20
    }
  }
}

test "a pose that looks the same in a mirror is refused" {
  both_elbows = pose_of([(:spine, :back), (:left_elbow, :to_head), (:right_elbow, :to_head)])
  expect Puzzle.of(:vienna, both_elbows) is none
}

// This checks the line of sight another way, by walking along it from the point to the audience.
fn is_behind(point: Vector, bone: Bone) -> Bool {
  toward_audience = vec3(0.0, 0.225, 0.974)
  thinnest = min(bone.part.start_radius, bone.part.end_radius)
  for distance in 12..200 by 2 {
    step = point + toward_audience * F64(distance)
    gap = (shapes.closest_point_on_segment(step, bone.start, bone.end()) - step).length()
    if gap < thinnest - 0.2 { return true }
  }

  false
}

fn is_around(bone: Bone, joint: Joint) -> Bool {
  match joint.kind {
    :spine => bone.part is :belly | :chest | :shoulder
    :hip => bone.part is :belly | :pelvis
    :elbow | :knee => false
  }
}

test "nothing stands between the audience and a bent joint, at some point of her turn" {
  set_time_limit(120s)
  for city in City.all {
    for seed in 0..25 {
      puzzle = Puzzle.deal(city, seed)
      bodies = List.filled_by(9, step => {
        Skeleton.posed(puzzle.target, puzzle.facing.turned(F64(step) * 5.0 - 20.0))
      })

      for joint in Joint.all.filter(it => puzzle.target.is_bent(it)) {
        expect bodies.any(body => {
          hinge = body.hinge(joint)
          others = body.bones.filter(bone => bone != hinge.above and bone != hinge.below)
          not others.any(bone => not is_around(bone, joint) and is_behind(hinge.pivot(), bone))
        })
      }
    }
  }
}
