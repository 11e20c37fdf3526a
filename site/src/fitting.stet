// Stages the reveal, as a function of the time since the player closed the lid.
import math { pi }
import vectors { vec3 }
import ./motion { Motion, ease }
import ./rules/geometry { Facing, turn_between }
import ./rules/round { Round }
import ./rules/sight { is_clear }
import ./rules/skeleton { Bone, Skeleton }
import ./scene { Correction, Scene, her_spot }
import ./rules/pose { Joint }

// These cues are in seconds.
const turn_starts = 0.5
const aligned = 1.8
const hop_starts = 2.1
const inside = 2.9
pub const lid_lands = 3.6
const front_closed = 4.2
pub const finished = 4.8

// After a fit, confetti then flies for this many seconds.
pub const confetti_aloft = 4.5

const lid_travel = 320.0

// The earlier of these face the audience more.
const viewing_yaws = [30.0, -30.0, 55.0, -55.0, 125.0, -125.0, 150.0, -150.0]

// The direction for both figures to face, which is the one that shows the wrong joints best.
pub fn best_viewing_yaw(round: Round) -> F64 {
  wrong = round.mistakes().map(mistake => mistake.joint)
  var best = 0.0, most_shown = -1
  for yaw in viewing_yaws {
    facing = Facing { yaw, tilt: round.puzzle.facing.tilt }
    shown = [round.puzzle.target, round.answer].sum(
      pose => wrong.count(joint => is_clear(pose, facing, joint))
    )
    if shown > most_shown { (best, most_shown) = (yaw, shown) }
  }

  best
}

// The long way round is never taken, and `extra_yaw` dies away as the figure arrives.
fn turning(from: Facing, extra_yaw: F64, to: Facing, progress: F64) -> Facing {
  Facing {
    yaw: from.yaw + extra_yaw * (1.0 - progress) + turn_between(from.yaw, to.yaw) * progress,
    tilt: from.tilt + (to.tilt - from.tilt) * progress,
  }
}

pub fn stage(round: Round, motion: Motion) -> Scene {
  (puzzle, time) = (round.puzzle, motion.reveal_seconds)
  shared = Facing { yaw: motion.viewing_yaw + motion.turn, tilt: puzzle.facing.tilt }
  progress = ease(time, turn_starts, aligned)
  hers = turning(puzzle.facing, motion.her_turn(), shared, progress)
  its = turning(puzzle.mannequin_facing, motion.turn, shared, progress)

  var staged = Scene.side_by_side(puzzle, motion, hers, its)
  staged.focus = staged.curtain
  if round.verdict() == :fits { pack(edit staged, time) } else { jam(edit staged, time) }
  if time >= finished {
    staged.corrections = corrections(round, its)
    staged.has_mirror = round.verdict() == :mirrored
  }

  staged
}

// The mannequin disappears into her shape, and the shut trunk takes the middle of the stage.
fn pack(edit staged: Scene, time: F64) {
  slide = her_spot * -ease(time, front_closed, finished)
  staged.trunk.spot += slide
  staged.her.at += slide
  staged.stand.spot += slide * 6.0
  hop_into_trunk(edit staged, ease(time, hop_starts, inside))
  staged.trunk.lid_gap = falling_lid(time)
  staged.trunk.front_raised = ease(time, lid_lands, front_closed)
  staged.confetti_seconds = time - finished
}

// The wrong limbs stick out from behind her, so the lid bounces off and the mannequin goes back.
fn jam(edit staged: Scene, time: F64) {
  hop_into_trunk(
    edit staged,
    ease(time, hop_starts, inside) - ease(time, lid_lands + 0.4, finished),
  )
  staged.trunk.lid_gap = if time < lid_lands { falling_lid(time) } else { bouncing_lid(time) }
}

fn hop_into_trunk(edit staged: Scene, progress: F64) {
  arc = vec3(0.0, 25.0 * (pi * progress).sin(), 0.0)
  staged.mannequin.at = staged.mannequin.at.mix(staged.her.at, progress) + arc
}

fn falling_lid(time: F64) -> F64? {
  if time < hop_starts { return none }
  lid_travel * (1.0 - ease(time, hop_starts, lid_lands))
}

fn bouncing_lid(time: F64) -> F64? {
  if time >= finished { return none }
  10.0 * (16.0 * (time - lid_lands)).sin().abs()
    + lid_travel * ease(time, lid_lands + 0.3, finished)
}

// Her limbs are shown on the mannequin's own body, so that they stay joined to it if its spine is
// wrong.
fn corrections(round: Round, facing: Facing) -> List<Correction> {
  (target, answer) = (round.puzzle.target, round.answer)
  built = Skeleton.posed(answer, facing)
  round.mistakes().map(mistake => {
    joint = mistake.joint
    mended = if joint == :spine { target } else { target.bent(:spine, answer.at(:spine)) }
    moved = Skeleton.posed(mended, facing).bones.filter(bone => not built.bones.has(bone))
    Correction { mistake, bones: moved.filter(bone => is_moved_by(bone, joint, round)) }
  })
}

// A shin goes with its hip, unless its knee has a mistake of its own.
fn is_moved_by(bone: Bone, joint: Joint, round: Round) -> Bool {
  own = bone.handle()
  is_own_right = round.answer.at(own) == round.puzzle.target.at(own)
  bone.side == joint.side
    and (own == joint or (own.kind == :knee and joint.kind == :hip and is_own_right))
}
