// All that starts afresh with each deal.
import extra/undo
import ./motion { Motion }
import ./rules/deal { Deal }
import ./rules/pose { Pose }
import ./rules/round { Round }

pub data Play {
  seed: Int,
  opened_as_rehearsal: Bool,
  round: Round,
  motion: Motion,
  history: undo.History<Pose>,
}

pub fn Play.new(take deal: Deal) -> Play {
  Deal { seed, round } = take deal
  var motion = Motion(round)
  motion.set_angle(round, round.puzzle.clearest_angle())
  Play { seed, opened_as_rehearsal: round.is_rehearsal, round, motion, history: undo.History.new() }
}
