// Compares the player's answer with the pose that she showed.
import ./pose { Bend, Joint, Pose }

pub type Verdict = fits | mirrored | jammed

pub table MistakeKind | label: Str {
  swapped             | "Sides swapped"
  forgotten           | "Forgotten"
  extra               | "Extra bend"
  wrong_bend          | "Wrong bend"
}

pub data Mistake { key joint: Joint, kind: MistakeKind, wanted: Bend, given: Bend }

pub fn judge(target: Pose, answer: Pose) -> Verdict {
  spec is_same = every joint: Joint { answer.at(joint) == target.at(joint) }
  spec is_reflection = every joint: Joint { answer.reflected().at(joint) == target.at(joint) }
  claim (result == :fits) == is_same
  claim (result == :mirrored) == (is_reflection and not is_same)

  if answer == target { :fits } else if answer.reflected() == target { :mirrored } else { :jammed }
}

// Whether this joint and its opposite each have the bend that belongs to the other.
fn is_exchanged(target: Pose, answer: Pose, joint: Joint) -> Bool {
  other = joint.opposite()
  answer.at(joint) == target.at(other).reflected()
    and answer.at(other) == target.at(joint).reflected()
}

pub fn mistake_at(target: Pose, answer: Pose, joint: Joint) -> Mistake? {
  claim (result is none) == (answer.at(joint) == target.at(joint))
  claim if result is some(found) {
    found.joint == joint and found.wanted == target.at(joint) and found.given == answer.at(joint)
  }

  (wanted, given) = (target.at(joint), answer.at(joint))
  if given == wanted { return none }
  kind = classify(is_exchanged(target, answer, joint), wanted, given)
  Mistake { joint, kind, wanted, given }
}

// A bend that was made on the other side was remembered, so an exchange comes first.
table classify(exchanged: Bool, wanted: Bend, given: Bend) -> MistakeKind {
  true  | _         | _         => :swapped
  false | _         | :straight => :forgotten
  false | :straight | _         => :extra
  false | _         | _         => :wrong_bend
}

pub fn mistakes(target: Pose, answer: Pose) -> List<Mistake> {
  // Every wrong joint is listed, and no joint that's right is blamed.
  claim every joint: Joint {
    result.any(found => found.joint == joint) == (answer.at(joint) != target.at(joint))
  }

  claim every found in result { mistake_at(target, answer, found.joint) == found }

  Joint.all.filter_map(joint => mistake_at(target, answer, joint))
}

// This spells out what "mirrored" means without `reflected`, so that a slip there can't hide.
pub proof fn mirrored_means_every_joint_is_exchanged(target: Pose, answer: Pose) {
  require judge(target, answer) == :mirrored
  claim answer.at(:left_elbow) == target.at(:right_elbow)
  claim answer.at(:right_elbow) == target.at(:left_elbow)
  claim answer.at(:left_hip) == target.at(:right_hip)
  claim answer.at(:right_hip) == target.at(:left_hip)
  claim answer.at(:left_knee) == target.at(:right_knee)
  claim answer.at(:right_knee) == target.at(:left_knee)
  claim match target.at(:spine) {
    :left => answer.at(:spine) == :right
    :right => answer.at(:spine) == :left
    else => answer.at(:spine) == target.at(:spine)
  }
}

// Someone who only exchanged left and right is never told that they forgot a bend.
pub proof fn a_mirror_image_has_only_swaps(target: Pose, answer: Pose, joint: Joint) {
  require judge(target, answer) == :mirrored
  claim if mistake_at(target, answer, joint) is some(found) { found.kind == :swapped }
}

// Someone who only left out one bend is told just that, and never that they mixed up the sides.
pub proof fn one_missing_bend_is_forgotten(target: Pose, joint: Joint) {
  require target.is_bent(joint)
  claim judge(target, target.bent(joint, :straight)) == :jammed
  claim mistake_at(target, target.bent(joint, :straight), joint)?.kind == MistakeKind.forgotten
}
