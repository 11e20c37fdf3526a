// The round that's being played, and the moves that change it.
import ./dealing
import ./fitting
import ./link
import ./play { Play }
import ./rules/pose { Bend, Joint, Pose }
import ./rules/sight { Angle }
import ./rules/tour { City }
import ./scoreboard
import ./stillness

var current = Play(dealing.opening_deal())

pub live round = @current.round
pub live movement = @current.motion
pub live angle = @current.motion.angle
pub live has_verdict = @current.motion.has_verdict()
pub live can_undo = @current.history.can_undo()
pub live opened_as_rehearsal = @current.opened_as_rehearsal
pub live address = link.address_of(@round.puzzle.city, @current.seed)

// A rehearsal that a link opens counts as any other does.
task note_opening_rehearsal {
  if @opened_as_rehearsal { note_rehearsal() }
}

pub fn advance(shown: Pose, seconds: F64) {
  // A scene follows from the round and its motion alone, so the motion has to know of the switch.
  // It's told for each frame, since another tab can turn the switch too.
  @current.motion.set_held(@round, stillness.is_on)
  @current.motion.advance(@round, shown, seconds)
  if @has_verdict { scoreboard.unfreeze() }
}

pub fn turn(degrees: F64) { @current.motion.turn_by(@round, degrees) }

pub fn stop_turning() { @current.motion.stop_turning() }

pub fn turn_her_to(chosen: Angle) { @current.motion.set_angle(@round, chosen) }

pub fn start_building() { @current.round.start_building() }

pub fn peek() { @current.round.peek() }

pub fn rehearse() {
  if not @current.round.rehearse() { return }
  @current.motion.begin_rehearsal(@round)
  @current.history.clear()
  scoreboard.unfreeze()
  note_rehearsal()
}

fn note_rehearsal() {
  dealing.record_rehearsal(@round.puzzle)
  link.forget()
}

pub fn bend(joint: Joint, position: Bend) { change_answer(@round.answer.bent(joint, position)) }

pub fn click(joint: Joint) { bend(joint, @round.answer.next_bend(joint)) }

pub fn straighten() { change_answer(Pose.straight()) }

pub fn swap_sides() {
  if @round.is_rehearsing() { change_answer(@round.answer.reflected()) }
}

pub fn press_hint() { @current.round.press_hint() }

fn change_answer(answer: Pose) {
  if @round.phase != :building or answer == @round.answer { return }
  @current.history.record(@round.answer)
  @current.round.set_answer(answer)
}

pub fn take_back() {
  var answer = copy @round.answer
  if @round.phase == :building and @current.history.undo(edit answer) {
    @current.round.set_answer(answer)
  }
}

pub fn close_lid() {
  if @round.phase != :building { return }
  @current.round.close_lid()
  @current.motion.begin_reveal(@round)
  link.forget()
  dealing.record_closed_lid(@round.puzzle)
  if Window.matches_media("(prefers-reduced-motion: reduce)") {
    @current.motion.skip_reveal_and_confetti(@round)
  } else {
    scoreboard.freeze()
  }

  scoreboard.record(@round.puzzle.city, @round.stars_won())
}

pub fn skip_reveal() { advance(@round.answer, fitting.finished) }

fn play_in(city: City) {
  @current = Play(dealing.next_deal(city))
  scoreboard.unfreeze()
  link.forget()
}

pub fn play_again() { play_in(@round.puzzle.city) }

// Choosing the city that she's already in doesn't throw away a round that's under way.
pub fn travel_to(city: City) {
  if city != @round.puzzle.city or @has_verdict { play_in(city) }
}
