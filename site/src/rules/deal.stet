// Begins a round, so that a pose that was rehearsed lately, or just shown, isn't dealt for stars.
import ./last_closed { LastClosed }
import ./pose { Pose }
import ./puzzle { Puzzle }
import ./rehearsed { Rehearsed }
import ./round { Round }
import ./tour { City }

// `seed` is what a link to the round holds.
pub data Deal { seed: Int, round: Round }

pub fn Deal.linked(city: City, seed: Int, rehearsed: Rehearsed) -> Deal {
  claim result.seed == seed and identical(result.round.puzzle, Puzzle.deal(city, seed))
  claim result.round.is_rehearsal == rehearsed.has(city, result.round.puzzle.target)
  claim result.round.answer == Pose.straight()

  var round = Round(Puzzle.deal(city, seed))
  if rehearsed.has(city, round.puzzle.target) { _ = round.rehearse() }
  Deal { seed, round }
}

// A rehearsed pose, or the last closed one, is passed over by going on to the next seed. The pose
// that a seed gives never changes, so a link shows everyone the same.
pub fn Deal.fresh(city: City, first_seed: Int, rehearsed: Rehearsed, closed: LastClosed) -> Deal {
  claim not closed.has(city, result.round.puzzle.target)
  claim not rehearsed.has(city, result.round.puzzle.target) and not result.round.is_rehearsal
  claim identical(result.round.puzzle, Puzzle.deal(city, result.seed))

  // Nothing else is passed over.
  claim every seed in first_seed..result.seed {
    skipped = Puzzle.deal(city, seed).target
    rehearsed.has(city, skipped) or closed.has(city, skipped)
  }

  var seed = first_seed
  loop {
    puzzle = Puzzle.deal(city, seed)
    is_passed_over = rehearsed.has(city, puzzle.target) or closed.has(city, puzzle.target)
    if not is_passed_over { return Deal { seed, round: Round(puzzle) } }
    seed += 1
  }
}
