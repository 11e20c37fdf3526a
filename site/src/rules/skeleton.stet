// Works out where each bone is. The contortionist and the mannequin share this one body.
import vectors { vec3 }
import ./geometry { Facing, Rotation, Vector, rotation }
import ./pose { Joint, JointKind, Pose, Side }
import ./posture { Posture }

// `reach` leads from a part's start to its end, on the left side of a figure that stands straight.
// The part tapers between its two radii. `handle` is the joint that taking hold of it moves.
pub table Part | reach: Vector          | start_radius: F64 | end_radius: F64 | handle: JointKind {
  belly        | vec3(0.0, 12.0, 0.0)   | 11.5              | 9.5             | :spine
  waist        | vec3(0.0, 12.0, 0.0)   | 9.5               | 9.0             | :spine
  ribs         | vec3(0.0, 11.0, 0.0)   | 9.0               | 11.5            | :spine
  chest        | vec3(0.0, 10.0, 0.0)   | 11.5              | 8.5             | :spine
  neck         | vec3(0.0, 21.0, 0.0)   | 4.0               | 3.4             | :spine
  head         | vec3(0.0, 1.0, 0.0)    | 11.0              | 11.0            | :spine
  shoulder     | vec3(16.0, 0.0, 0.0)   | 7.5               | 5.0             | :spine
  upper_arm    | vec3(24.0, -11.0, 0.0) | 4.8               | 3.7             | :elbow
  forearm      | vec3(21.6, -9.9, 0.0)  | 3.7               | 2.7             | :elbow
  hand         | vec3(7.2, -3.3, 0.0)   | 2.7               | 3.7             | :elbow
  pelvis       | vec3(9.0, -5.0, 0.0)   | 10.0              | 8.5             | :hip
  thigh        | vec3(0.0, -39.0, 0.0)  | 8.2               | 5.4             | :hip
  shin         | vec3(0.0, -37.0, 0.0)  | 5.4               | 3.3             | :knee
  foot         | vec3(0.0, -7.0, 12.0)  | 3.8               | 2.8             | :knee
}

pub data Bone { part: Part, side: Side, start: Vector, turn: Rotation }

fn Bone.reach(self) -> Vector {
  reach = @part.reach
  if @side == :right { vec3(-reach.x, reach.y, reach.z) } else { reach }
}

// A bone only stores where it starts and how it's turned, so there's no length to get wrong.
pub fn Bone.along(self, fraction: F64) -> Vector { @start + @turn.rotate(@reach()) * fraction }

pub fn Bone.end(self) -> Vector { @along(1.0) }

pub fn Bone.radius(self, fraction: F64) -> F64 {
  @part.start_radius + (@part.end_radius - @part.start_radius) * fraction
}

pub fn Bone.handle(self) -> Joint {
  Joint.all.first_where(joint => joint.kind == @part.handle and joint.side == @side) else :spine
}

// The bone that carries straight on from this one.
fn Bone.then(self, part: Part) -> Bone { Bone { ..self, part, start: @end() } }

fn Bone.bent(self, degrees: Vector) -> Bone {
  Bone { ..self, turn: @turn.times(rotation(degrees)) }
}

pub type Skeleton { pub readonly bones: List<Bone> }

// The base of the spine is at the origin.
pub fn Skeleton.new(posture: Posture, facing: Facing) -> Skeleton {
  base = Bone { part: :belly, side: :middle, start: Vector.zero(), turn: facing.rotation() }

  // Four bones share the spine's bend, which makes it a curve.
  curl = posture.angle(:spine) * 0.25
  belly = base.bent(curl)
  waist = belly.then(:waist).bent(curl)
  ribs = waist.then(:ribs).bent(curl)
  chest = ribs.then(:chest).bent(curl)
  neck = chest.then(:neck)

  var bones: List<Bone> = [belly, waist, ribs, chest, neck, neck.then(:head)]
  bones += arm(chest, :left, posture.angle(:left_elbow))
  bones += arm(chest, :right, posture.angle(:right_elbow))
  bones += leg(base, :left, posture.angle(:left_hip), posture.angle(:left_knee))
  bones += leg(base, :right, posture.angle(:right_hip), posture.angle(:right_knee))
  Skeleton { bones }
}

pub fn Skeleton.posed(pose: Pose, facing: Facing) -> Skeleton { Skeleton(Posture.of(pose), facing) }

fn arm(chest: Bone, side: Side, elbow: Vector) -> List<Bone> {
  shoulder = Bone { ..chest.then(:shoulder), side }
  upper_arm = shoulder.then(:upper_arm)
  forearm = upper_arm.then(:forearm).bent(elbow)
  [shoulder, upper_arm, forearm, forearm.then(:hand)]
}

fn leg(base: Bone, side: Side, hip: Vector, knee: Vector) -> List<Bone> {
  pelvis = Bone { ..base, part: :pelvis, side }
  thigh = pelvis.then(:thigh).bent(hip)
  shin = thigh.then(:shin).bent(knee)
  [pelvis, thigh, shin, shin.then(:foot)]
}

pub fn Skeleton.bone(self, part: Part, side: Side) -> Bone {
  @bones.first_where(bone => bone.part == part and bone.side == side) else panic("no such bone")
}

// The bones above and below a joint, and the one whose end shows best how the joint is bent.
table joint_parts(kind: JointKind) -> (Part, Part, Part) {
  :spine => (:waist, :ribs, :head)
  :elbow => (:upper_arm, :forearm, :hand)
  :hip   => (:pelvis, :thigh, :thigh)
  :knee  => (:thigh, :shin, :shin)
}

pub data Hinge { above: Bone, below: Bone, pointer: Bone }

pub fn Hinge.pivot(self) -> Vector { @below.start }

pub fn Skeleton.hinge(self, joint: Joint) -> Hinge {
  (above, below, pointer) = joint_parts(joint.kind)
  side = joint.side
  Hinge { above: @bone(above, side), below: @bone(below, side), pointer: @bone(pointer, side) }
}
