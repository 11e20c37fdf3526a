// The help that a rehearsal gives. It's worked out afresh from the answer, as the verdict is.
import ./pose { Bend, Joint }
import ./round { Round }
import ./verdict { MistakeKind, mistake_at }

// `hers` is her position, which is held back until the second press.
pub type Hint = mirror_image | wrong_joint(joint: Joint, kind: MistakeKind, hers: Bend?)

pub fn differing_joints(round: Round) -> Int? {
  claim (result is none) == not round.is_rehearsing()
  claim if result is some(count) {
    count == Joint.all.count(joint => round.answer.at(joint) != round.puzzle.target.at(joint))
  }

  if round.is_rehearsing() { round.mistakes().size } else { none }
}

pub fn hint_for(round: Round) -> Hint? {
  spec is_asked_for = round.is_rehearsing() and round.hint_presses > 0
  claim (result is not none) == (is_asked_for and round.verdict() != :fits)
  claim (result == Hint.mirror_image) == (is_asked_for and round.verdict() == :mirrored)
  claim if result is some(:wrong_joint(joint, kind, hers)) {
    mistake_at(round.puzzle.target, round.answer, joint)?.kind == kind
      and hers == if round.hint_presses == 2 { some(round.puzzle.target.at(joint)) } else { none }
      and every earlier in Joint.all[..Int(joint)] {
        round.answer.at(earlier) == round.puzzle.target.at(earlier)
      }
  }

  if not round.is_rehearsing() or round.hint_presses == 0 { return none }
  if round.verdict() == :mirrored { return :mirror_image }
  first = try round.mistakes().first()
  :wrong_joint(first.joint, first.kind, if round.hint_presses == 2 { first.wanted } else { none })
}

// Whoever trusts the help isn't surprised when the lid closes, and isn't rewarded for it either.
pub proof fn help_foretells_the_verdict(round: Round) {
  require round.is_rehearsing()
  claim differing_joints(round) == closed(round).mistakes().size
  claim (differing_joints(round) == 0) == (closed(round).verdict() == :fits)
  claim if hint_for(round) == Hint.mirror_image { round.answer.reflected() == round.puzzle.target }
  claim if hint_for(round) is some(:wrong_joint(joint, kind, _)) {
    closed(round).mistakes().any(mistake => mistake.joint == joint and mistake.kind == kind)
  }

  claim closed(round).stars_won() == 0
}

// Nobody wins stars with help.
pub proof fn a_try_for_stars_gets_no_help(round: Round) {
  require not round.is_rehearsal
  claim differing_joints(round) is none and hint_for(round) is none
}

spec fn closed(round: Round) -> Round {
  var after = copy round
  after.close_lid()
  after
}
