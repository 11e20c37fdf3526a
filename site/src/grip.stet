// Works out what a pointer on the mannequin means.
// A spot is in centimeters, right of and above where the base of its spine is drawn.
import ./rules/geometry { Facing, Point }
import ./rules/pose { Bend, Joint, Pose }
import ./rules/sight { as_seen, bone_at, tip }
import ./rules/skeleton { Skeleton }

const on_joint = 6.0
const near_joint = 16.0

// A limb stays put until it has been pulled this far, so that a shaky tap doesn't fling it.
const slack = 10.0

// Some stops are drawn closer together than that, so less will do if the pull ends on one.
const slack_onto_stop = 4.0
pub const stop_radius = 5.0

// A joint that's right under the pointer wins over a limb in front, so a hidden one can be reached.
pub fn joint_at(body: Skeleton, spot: Point) -> Joint? {
  gaps = Joint.all.map(joint => (joint, (as_seen(body.hinge(joint).pivot()).xy() - spot).length()))
  (nearest, gap) = try gaps.min_by(((_, distance)) => distance)
  if gap <= on_joint { return nearest }
  if bone_at(body, spot) is some(bone) { return bone.handle() }
  if gap <= near_joint { nearest } else { none }
}

// `bend` is the position that the limb has been pulled to, if it has been pulled.
pub data Grip { joint: Joint, taken_at: Point, bend: Bend? = none }

pub fn Grip.pull(edit self, pose: Pose, facing: Facing, spot: Point) {
  gaps = @joint.bends()
    .map(bend => (bend, (tip(pose.bent(@joint, bend), facing, @joint) - spot).length()))
  (nearest, gap) = gaps.min_by(((_, distance)) => distance) else panic("every joint has positions")
  is_on_new_stop = nearest != pose.at(@joint) and gap <= stop_radius
  needed = if is_on_new_stop { slack_onto_stop } else { slack }
  if @bend is not none or (spot - @taken_at).length() >= needed { @bend = nearest }
}

// The ends of the limb in each of its positions, which are the places that it can be pulled to.
pub fn stops(pose: Pose, facing: Facing, joint: Joint) -> List<Point> {
  joint.bends().map(bend => tip(pose.bent(joint, bend), facing, joint))
}
