import extra/space
import ./rules/pose { every_pose }
import ./rules/tour { City }

// A limb's dots depend on its own joint and the one above it, so two bends make every case.
fn every_mannequin() -> List<(Pose, Facing)> {
  poses = every_pose().filter(pose => pose.bend_count() <= 2)
  yaws = City.all.flat_map(city => [city.mannequin_yaw, -city.mannequin_yaw])
  yaws.flat_map(yaw => poses.map(pose => (pose, Facing { yaw })))
}

// Returns none if it's taken for a tap.
fn dragged(pose: Pose, facing: Facing, joint: Joint, from: Point, to: Point) -> Bend? {
  var held = Grip { joint, taken_at: from }
  held.pull(pose, facing, to)
  held.bend
}

test "a limb that's dragged 4 cm or more, by its joint or its end, goes to the dot it's left on" {
  set_time_limit(120s)
  for (pose, facing) in every_mannequin() {
    body = Skeleton.posed(pose, facing)
    for joint in Joint.all {
      starts = [as_seen(body.hinge(joint).pivot()).xy(), tip(pose, facing, joint)]
      for index, stop in stops(pose, facing, joint) {
        bend = joint.bends()[index]
        if bend == pose.at(joint) { continue }
        for start in starts.filter(it => (stop - it).length() >= 4.0) {
          expect dragged(pose, facing, joint, start, stop) == bend
        }
      }
    }
  }
}

test "a tap that slips is still a tap, unless it slips 4 cm and onto another dot" {
  set_time_limit(120s)
  for index, (pose, facing) in every_mannequin() {
    slip = space.direction(F64(index))
    for joint in Joint.all {
      start = tip(pose, facing, joint)
      expect dragged(pose, facing, joint, start, start + slip * 3.9) is none

      end = start + slip * 4.9
      if stops(pose, facing, joint).all(stop => stop == start or (stop - end).length() > 5.0) {
        expect dragged(pose, facing, joint, start, end) is none
      }
    }
  }
}
