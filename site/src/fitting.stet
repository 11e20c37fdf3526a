// Stages the reveal, as a function of the time since the player closed the lid.
import ./motion { Motion, ease }
import ./rules/geometry { Facing, turn_between }
import ./rules/round { Round }
import ./rules/sight { is_clear }
import ./rules/skeleton { Skeleton }
import ./scene { Correction, Figure, Scene, her_spot, rock_at, stand_top }

// These cues are in seconds.
const turn_starts = 0.5
const aligned = 1.9
pub const finished = 2.4

// The earlier of these face the audience more.
const viewing_yaws = [30.0, -30.0, 55.0, -55.0, 125.0, -125.0, 150.0, -150.0]

// The direction for both figures to face, which is the one that shows the wrong joints best.
pub fn best_viewing_yaw(round: Round) -> F64 {
  wrong = round.mistakes().map(mistake => mistake.joint)
  var best = 0.0, most_shown = -1
  for yaw in viewing_yaws {
    facing = Facing { yaw, tilt: round.puzzle.facing.tilt }
    shown = [round.puzzle.target, round.answer].sum(
      pose => wrong.count(joint => is_clear(pose, facing, joint))
    )
    if shown > most_shown { (best, most_shown) = (yaw, shown) }
  }

  best
}

// The long way round is never taken, and `rock` dies away as the figure arrives.
fn turning(from: Facing, rock: F64, to: Facing, progress: F64) -> Facing {
  Facing {
    yaw: from.yaw + rock * (1.0 - progress) + turn_between(from.yaw, to.yaw) * progress,
    tilt: from.tilt + (to.tilt - from.tilt) * progress,
  }
}

pub fn stage(round: Round, motion: Motion) -> Scene {
  (puzzle, time) = (round.puzzle, motion.reveal_seconds)
  shared = Facing { yaw: motion.viewing_yaw, tilt: puzzle.facing.tilt }
  progress = ease(time, turn_starts, aligned)
  hers = turning(puzzle.facing, rock_at(motion.seconds), shared, progress)
  its = turning(puzzle.mannequin_facing, 0.0, shared, progress)

  var staged = Scene.side_by_side(puzzle, motion, hers, its)
  staged.focus = staged.curtain
  if time >= finished { staged.corrections = corrections(round, its) }
  staged
}

// Each correction mends just its own joint, so that one mistake doesn't make another look worse.
fn corrections(round: Round, facing: Facing) -> List<Correction> {
  built = Skeleton.posed(round.answer, facing)
  round.mistakes().map(mistake => {
    mended = Skeleton.posed(round.answer.bent(mistake.joint, mistake.wanted), facing)
    moved =
      mended.bones.filter(bone => bone.side == mistake.joint.side and not built.bones.has(bone))
    Correction { mistake, bones: moved }
  })
}
