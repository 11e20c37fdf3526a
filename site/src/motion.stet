// The parts of the picture that move smoothly toward where the round says they should be.
import math { tau }
import ./fitting
import ./rules/pose { Pose }
import ./rules/posture { Posture }
import ./rules/round { Round }
import ./rules/sight { Angle, angle_degrees, widest_rock }
import ./tags { Tie, ties_for }

const seconds_per_rock = 5.0
const seconds_to_draw_curtain = 0.6

// In this many seconds, a limb or a turn covers half of the way that it has left to go.
const half_life = 0.045

// The mannequin can be turned this far for a better look, which is never enough to face as she
// does.
const widest_turn = 30.0

pub type Motion {
  seconds: F64 = 0.0,
  pub readonly is_held: Bool = false,  // She rocks unless she's held.
  pub readonly angle: Angle = 2,       // Where she's held. It's kept for her while she rocks.
  pub readonly posture: Posture,
  pub readonly curtain: F64,  // It's up at 0, and down at 1.
  pub readonly reveal_seconds: F64 = 0.0,
  pub readonly viewing_yaw: F64 = 0.0,
  pub readonly turn: F64 = 0.0,  // How far the player has turned things.
  turn_goal: F64 = 0.0,
  pub readonly ties: List<Tie>,  // How her tags hang, in a rehearsal.
}

pub fn Motion.new(round: Round) -> Motion {
  ties = if round.is_rehearsal { ties_for(round.puzzle) } else { [] }
  Motion { posture: Posture.of(round.answer), curtain: 0.0, ties }
}

pub fn Motion.advance(edit self, round: Round, shown: Pose, seconds: F64) {
  claim @is_held == old @is_held and @angle == old @angle and identical(@ties, old @ties)

  @seconds += seconds
  if round.phase == :revealed { @reveal_seconds += seconds }

  closing = 1.0 - (-seconds / half_life).exp2()
  @posture = @posture.toward(Posture.of(shown), closing)
  @turn += (@turn_goal - @turn) * closing

  direction = if round.phase == :building and not round.is_rehearsal { 1.0 } else { -1.0 }
  @curtain = (@curtain + direction * seconds / seconds_to_draw_curtain).clamp(0.0, 1.0)
}

// How far she's turned from the middle of her turn.
pub fn Motion.her_turn(self) -> F64 {
  // README.md's angles are written out here, as they are for the check on each deal.
  claim if @is_held { identical(result, [-20.0, -10.0, 0.0, 10.0, 20.0][@angle]) }

  if @is_held { return angle_degrees[@angle] }
  widest_rock * (tau * @seconds / seconds_per_rock).sin()
}

// Her turn into line starts from where she was, so neither of these disturbs a reveal.
pub fn Motion.set_held(edit self, round: Round, is_held: Bool) {
  claim @is_held == if round.phase == :revealed { old @is_held } else { is_held }
  claim @angle == old @angle

  if round.phase != :revealed { @is_held = is_held }
}

pub fn Motion.set_angle(edit self, round: Round, angle: Angle) {
  claim @angle == if round.phase == :revealed { old @angle } else { angle }
  claim @is_held == old @is_held

  if round.phase != :revealed { @angle = angle }
}

pub fn Motion.turn_by(edit self, round: Round, degrees: F64) {
  if @has_verdict() {
    @turn_goal += degrees
  } else if round.phase == :building {
    @turn_goal = (@turn_goal + degrees).clamp(-widest_turn, widest_turn)
  }
}

// Until the verdict, the mannequin springs back when it's let go.
pub fn Motion.stop_turning(edit self) {
  if not @has_verdict() { @turn_goal = 0.0 }
}

// Any curtain or reveal goes at once, and she carries on rocking or holding still.
pub fn Motion.begin_rehearsal(edit self, round: Round) {
  claim @is_held == old @is_held and @angle == old @angle

  self = Motion { ..Motion(round), seconds: @seconds, is_held: @is_held, angle: @angle }
}

pub fn Motion.begin_reveal(edit self, round: Round) {
  @viewing_yaw = fitting.best_viewing_yaw(round)
  @turn_goal = 0.0
}

// No time really passes, so a rehearsal that follows finds her rocking from where she left off.
pub fn Motion.skip_reveal_and_confetti(edit self, round: Round) {
  rocked_for = @seconds
  @advance(round, round.answer, fitting.finished + fitting.confetti_aloft)
  @seconds = rocked_for
}

pub fn Motion.has_verdict(self) -> Bool { @reveal_seconds >= fitting.finished }

// Runs from 0 to 1 as `time` runs from `start` to `end`, gently at both ends.
pub fn ease(time: F64, start: F64, end: F64) -> F64 {
  part = ((time - start) / (end - start)).clamp(0.0, 1.0)
  part * part * (3.0 - 2.0 * part)
}

expect [0.0, 1.0, 2.0, 3.0, 9.0].map(time => ease(time, 1.0, 3.0)) == [0.0, 0.0, 0.5, 1.0, 1.0]
