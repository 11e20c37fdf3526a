// What the audience can see. There's no perspective, so it doesn't matter where a figure stands.
import vectors { vec3 }
import ./geometry { Facing, Point, Vector }
import ./pose { Joint, JointKind, Pose }
import ./skeleton { Bone, Part, Skeleton }

// The audience looks down on the stage by this angle.
const downward = (13.0).to_radians()

// She turns this far to each side as she demonstrates.
pub const widest_rock = 22.0

// Her joints are checked at five angles of that turn, and the slider offers the same five.
pub type Angle = Int where 0 <= it <= 4

// How far each angle is from the middle of her turn.
pub const angle_degrees = [-20.0, -10.0, 0.0, 10.0, 20.0]

// A joint that shows at just one of those would be gone too soon to read.
const fewest_clear_angles = 2

// Every part is drawn with an outline, so it also hides what's this near to its edge.
const clearance = 1.0

// Two positions of a joint can be told apart if they're drawn this many centimeters apart.
// The spine needs more, since its bend is spread along a curve and makes no corner.
table smallest_difference(kind: JointKind) -> F64 {
  :spine                  => 26.0
  :elbow or :hip or :knee => 14.0
}

// The result's x and y say where a point is drawn, and its z grows toward the audience.
pub fn as_seen(point: Vector) -> Vector {
  (cos, sin) = (downward.cos(), downward.sin())
  vec3(point.x, point.y * cos - point.z * sin, point.y * sin + point.z * cos)
}

// How near the audience this bone's surface is at a spot, or none if it isn't drawn there.
fn surface_at(bone: Bone, spot: Point, margin: F64 = 0.0) -> F64? {
  (start, end) = (as_seen(bone.start), as_seen(bone.end()))
  var nearest: F64? = none
  for step in 0..=16 {
    fraction = F64(step) / 16.0
    center = start.mix(end, fraction)
    room = (bone.radius(fraction) + margin).powi(2) - (spot - center.xy()).length_squared()
    if room < 0.0 { continue }
    depth = center.z + room.sqrt()
    nearest = max(depth, nearest else depth)
  }

  nearest
}

// The bone that the audience sees at a spot.
pub fn bone_at(body: Skeleton, spot: Point) -> Bone? {
  hits = body.bones.filter_map(bone => (bone, try surface_at(bone, spot)))
  (try hits.max_by(((_, depth)) => depth)).0
}

// Whether nothing hides the joint, or the part that shows which way it's bent.
fn is_uncovered(body: Skeleton, joint: Joint) -> Bool {
  hinge = body.hinge(joint)
  (pivot, limb) = (as_seen(hinge.pivot()), hinge.pointer)
  end = as_seen(limb.along(0.7))
  other_flesh = body.bones.filter(
    bone => bone != hinge.above and bone != hinge.below and not encloses(bone.part, joint.kind)
  )

  // A thigh that points at the audience is behind its own knee, where it shares its flesh with the
  // shin, and either may be painted on top. So the shin counts as another limb.
  other_limbs = body.bones.filter(bone => bone.handle() != limb.handle())

  not other_flesh.any(bone => hides(bone, pivot))
    and not other_limbs.any(bone => hides(bone, end))
    and bone_at(body, end.xy()) == limb
}

fn hides(bone: Bone, seen: Vector) -> Bool {
  surface_at(bone, seen.xy(), margin: clearance) is some(depth) and depth > seen.z
}

// The spine and the hips lie inside her, so seeing the flesh around them counts as seeing them.
table encloses(part: Part, kind: JointKind) -> Bool {
  :belly or :chest or :shoulder | :spine => true
  :belly or :pelvis             | :hip   => true
  _                             | _      => false
}

// Where the end of a joint's pointer is drawn.
pub fn tip(pose: Pose, facing: Facing, joint: Joint) -> Point {
  as_seen(Skeleton.posed(pose, facing).hinge(joint).pointer.end()).xy()
}

// A limb that points at the audience can be in plain view and still look like another position.
fn is_unmistakable(pose: Pose, facing: Facing, joint: Joint) -> Bool {
  shown = tip(pose, facing, joint)
  others = joint.bends().filter(bend => bend != pose.at(joint))
  others.all(bend => {
    (tip(pose.bent(joint, bend), facing, joint) - shown).length() >= smallest_difference(joint.kind)
  })
}

pub fn is_clear(pose: Pose, facing: Facing, joint: Joint) -> Bool {
  is_uncovered(Skeleton.posed(pose, facing), joint) and is_unmistakable(pose, facing, joint)
}

pub fn shows_while_rocking(pose: Pose, facing: Facing, joint: Joint) -> Bool {
  // README.md's numbers are written out here, so that changing a constant can't loosen the rule.
  spec promised = [-20.0, -10.0, 0.0, 10.0, 20.0]
  claim result == (promised.count(degrees => is_clear(pose, facing.turned(degrees), joint)) >= 2)

  angle_degrees.count(degrees => is_clear(pose, facing.turned(degrees), joint))
    >= fewest_clear_angles
}
