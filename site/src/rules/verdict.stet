// Compares the player's answer with the pose that she showed.
import ./pose { Bend, Joint, Pose }

pub type Verdict = fits | mirrored | jammed

pub table MistakeKind | label: Str {
  swapped             | "Sides swapped"
  forgotten           | "Forgotten"
  extra               | "Extra bend"
  wrong_bend          | "Wrong bend"
}

pub data Mistake { key joint: Joint, kind: MistakeKind, wanted: Bend, given: Bend }

pub fn judge(target: Pose, answer: Pose) -> Verdict {
  spec is_same = every joint: Joint { answer.at(joint) == target.at(joint) }
  spec is_reflection = every joint: Joint { answer.reflected().at(joint) == target.at(joint) }
  claim (result == :fits) == is_same
  claim (result == :mirrored) == (is_reflection and not is_same)

  if answer == target { :fits } else if answer.reflected() == target { :mirrored } else { :jammed }
}

// Whether this joint and its opposite each have the bend that belongs to the other.
fn is_exchanged(target: Pose, answer: Pose, joint: Joint) -> Bool {
  other = joint.opposite()
  answer.at(joint) == target.at(other).reflected()
    and answer.at(other) == target.at(joint).reflected()
}

pub fn mistake_at(target: Pose, answer: Pose, joint: Joint) -> Mistake? {
  claim (result is none) == (answer.at(joint) == target.at(joint))
  claim if result is some(found) {
    found.joint == joint and found.wanted == target.at(joint) and found.given == answer.at(joint)
  }

  (wanted, given) = (target.at(joint), answer.at(joint))
  if given == wanted { return none }
  kind = classify(is_exchanged(target, answer, joint), wanted, given)
  Mistake { joint, kind, wanted, given }
}

// A bend that was made on the other side was remembered, so an exchange comes first.
table classify(exchanged: Bool, wanted: Bend, given: Bend) -> MistakeKind {
  true  | _         | _         => :swapped
  false | _         | :straight => :forgotten
  false | :straight | _         => :extra
  false | _         | _         => :wrong_bend
}

pub fn mistakes(target: Pose, answer: Pose) -> List<Mistake> {
  // Every wrong joint is listed, and no joint that's right is blamed.
  claim every joint: Joint {
    result.any(found => found.joint == joint) == (answer.at(joint) != target.at(joint))
  }

  claim every found in result { mistake_at(target, answer, found.joint) == found }

  // The page gives this list's size as the number of wrong joints.
  claim result.size == Joint.all.count(joint => answer.at(joint) != target.at(joint))

  Joint.all.filter_map(joint => mistake_at(target, answer, joint))
}

// This spells out an exchange without `reflected` or `opposite`, so that a slip there can't hide.
spec fn has_sides_swapped(target: Pose, answer: Pose, joint: Joint) -> Bool {
  match joint {
    :left_elbow | :right_elbow => are_crossed(target, answer, :left_elbow, :right_elbow)
    :left_hip | :right_hip => are_crossed(target, answer, :left_hip, :right_hip)
    :left_knee | :right_knee => are_crossed(target, answer, :left_knee, :right_knee)
    :spine => match target.at(:spine) {
      :left => answer.at(:spine) == :right
      :right => answer.at(:spine) == :left
      else => answer.at(:spine) == target.at(:spine)
    }
  }
}

spec fn are_crossed(target: Pose, answer: Pose, left: Joint, right: Joint) -> Bool {
  answer.at(left) == target.at(right) and answer.at(right) == target.at(left)
}

pub proof fn mirrored_means_every_joint_is_exchanged(target: Pose, answer: Pose) {
  spec is_mirror_image = every joint: Joint { has_sides_swapped(target, answer, joint) }
  claim (judge(target, answer) == :mirrored) == (is_mirror_image and answer != target)
}

pub proof fn each_mistake_is_what_its_name_says(target: Pose, answer: Pose, joint: Joint) {
  spec is_swap = has_sides_swapped(target, answer, joint)
  claim if mistake_at(target, answer, joint) is some(found) {
    match found.kind {
      :swapped => is_swap
      :forgotten => not is_swap and target.is_bent(joint) and not answer.is_bent(joint)
      :extra => not is_swap and not target.is_bent(joint) and answer.is_bent(joint)
      :wrong_bend => not is_swap and target.is_bent(joint) and answer.is_bent(joint)
    }
  }
}

// Someone who only exchanged left and right is never told that they forgot a bend.
pub proof fn a_mirror_image_has_only_swaps(target: Pose, answer: Pose, joint: Joint) {
  require judge(target, answer) == :mirrored
  claim if mistake_at(target, answer, joint) is some(found) { found.kind == :swapped }
}

// Someone who only left out one bend is told just that, and never that they mixed up the sides.
pub proof fn one_missing_bend_is_forgotten(target: Pose, joint: Joint) {
  require target.is_bent(joint)
  claim judge(target, target.bent(joint, :straight)) == :jammed
  claim mistake_at(target, target.bent(joint, :straight), joint)?.kind == MistakeKind.forgotten
}
