// The state of the game, and the moves that change it.
import router
import extra/undo
import ./motion { Motion }
import ./fitting
import ./rules/pose { Bend, Joint, Pose }
import ./rules/puzzle { Puzzle }
import ./rules/round { Round }
import ./rules/tour { City }

// An address such as /?city=prague&pose=12 always opens on the same pose.
var seed = (router.query("pose") else "").to_int() else new_seed()
pub var round = Round(Puzzle.deal(City.from_name(router.query("city") else "") else :paris, @seed))
pub var movement = Motion(@round)
var history = undo.History<Pose>.new()

pub live can_undo = @history.can_undo()
pub live has_verdict = @movement.has_verdict()

fn new_seed() -> Int { Random.below(1_000_000) }

pub fn advance(shown: Pose, seconds: F64) { @movement.advance(@round, shown, seconds) }

pub fn turn(degrees: F64) { @movement.turn_by(@round, degrees) }

pub fn stop_turning() { @movement.stop_turning() }

pub fn start_building() { @round.start_building() }

pub fn peek() { @round.peek() }

pub fn bend(joint: Joint, position: Bend) { change_answer(@round.answer.bent(joint, position)) }

pub fn straighten() { change_answer(Pose.straight()) }

fn change_answer(answer: Pose) {
  if @round.phase != :building or answer == @round.answer { return }
  @history.record(@round.answer)
  @round.set_answer(answer)
}

pub fn take_back() {
  var answer = copy @round.answer
  if @round.phase == :building and @history.undo(edit answer) { @round.set_answer(answer) }
}

pub fn close_lid() {
  if @round.phase != :building { return }
  @round.close_lid()
  @movement.begin_reveal(@round)
}

pub fn skip_reveal() { advance(@round.answer, fitting.finished) }

pub fn play_in(city: City) {
  @seed = new_seed()
  @round = Round(Puzzle.deal(city, @seed))
  @movement = Motion(@round)
  @history.clear()

  // The address may name the pose that has just been left.
  if router.query("pose") is not none { router.replace("/") }
}

pub fn play_again() { play_in(@round.puzzle.city) }
