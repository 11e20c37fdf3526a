// The joints, the positions that they click between, and a pose made of them.
// Left and right always mean the figure's own.

pub type Side = left | middle | right

pub table Bend | label: Str {
  straight     | "Straight"
  forward      | "Forward"
  back         | "Back"
  left         | "Left"
  right        | "Right"
  out          | "Out"
  to_head      | "To head"
  to_hip       | "To hip"
  half         | "Half bent"
  folded       | "Folded"
}

// A bare "right" would read as "correct".
pub fn Bend.in_words(self) -> Text {
  word = @label.lower_ascii()
  if self is :left | :right { "leaning {word}" } else { word }
}

pub type JointKind = spine | elbow | hip | knee

pub table Joint | label: Str    | kind: JointKind | side: Side {
  spine         | "Spine"       | :spine          | :middle
  left_elbow    | "Left elbow"  | :elbow          | :left
  right_elbow   | "Right elbow" | :elbow          | :right
  left_hip      | "Left hip"    | :hip            | :left
  right_hip     | "Right hip"   | :hip            | :right
  left_knee     | "Left knee"   | :knee           | :left
  right_knee    | "Right knee"  | :knee           | :right
}

// The positions that the player is offered, in the order that taps go through them.
pub fn Joint.bends(self) -> List<Bend> {
  match @kind {
    :spine => [:straight, :forward, :back, :left, :right]
    :elbow => [:straight, :to_head, :forward, :to_hip]
    :hip => [:straight, :forward, :out, :back]
    :knee => [:straight, :half, :folded]
  }
}

pub fn Joint.opposite(self) -> Joint {
  claim result.kind == @kind
  claim (result == self) == (self == :spine)

  match self {
    :spine => :spine
    :left_elbow => :right_elbow
    :right_elbow => :left_elbow
    :left_hip => :right_hip
    :right_hip => :left_hip
    :left_knee => :right_knee
    :right_knee => :left_knee
  }
}

// Only a lean of the spine names a side. The other bends look the same in a mirror.
pub fn Bend.reflected(self) -> Bend {
  match self {
    :left => :right
    :right => :left
    else => self
  }
}

pub type Pose { pub readonly bends: [Bend; 7] }
  // No pose, whether a target or an answer, has a position that the player isn't offered.
  claim every joint: Joint { joint.bends().has(@bends[Int(joint)]) }

pub fn Pose.straight() -> Pose {
  claim every joint: Joint { result.at(joint) == :straight }

  Pose { bends: [Bend.straight; 7] }
}

pub fn Pose.at(self, joint: Joint) -> Bend { @bends[Int(joint)] }

pub fn Pose.is_bent(self, joint: Joint) -> Bool { @at(joint) != :straight }

pub fn Pose.describe(self, joint: Joint) -> Text {
  "{joint.label}: {@at(joint).label.lower_ascii()}"
}

pub fn Pose.bend_count(self) -> Int { Joint.all.count(joint => @is_bent(joint)) }

pub fn Pose.bent(self, joint: Joint, bend: Bend) -> Pose {
  require joint.bends().has(bend)
  claim result.at(joint) == bend
  claim every other: Joint { other == joint or result.at(other) == @at(other) }

  var bends = @bends
  bends[Int(joint)] = bend
  Pose { bends }
}

// The position that a tap on this joint clicks it to.
pub fn Pose.next_bend(self, joint: Joint) -> Bend {
  claim joint.bends().has(result) and result != @at(joint)

  bends = joint.bends()
  current = bends.find(@at(joint)) else panic("a pose only has positions that are offered")
  bends[(current + 1) % bends.size]
}

pub fn Pose.reflected(self) -> Pose {
  claim every joint: Joint { result.at(joint) == @at(joint.opposite()).reflected() }

  [spine, left_elbow, right_elbow, left_hip, right_hip, left_knee, right_knee] = @bends
  Pose {
    bends: [spine.reflected(), right_elbow, left_elbow, right_hip, left_hip, right_knee, left_knee],
  }
}

pub fn every_pose() -> List<Pose> {
  var poses: List<Pose> = [Pose.straight()]
  for joint in Joint.all {
    poses = poses.flat_map(partial => joint.bends().map(bend => partial.bent(joint, bend)))
  }

  poses
}
