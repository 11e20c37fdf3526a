// The state of the game, and the moves that change it.
import extra/undo
import ./dealing
import ./fitting
import ./link
import ./motion { Motion }
import ./rules/pose { Bend, Joint, Pose }
import ./rules/sight { Angle }
import ./rules/tour { City }
import ./scoreboard
import ./stillness

var dealt = dealing.opening_deal()
pub var round = @dealt.round
pub var movement = Motion(@round)
pub var angle = @round.puzzle.clearest_angle()  // Where she stands while she holds still.
var history = undo.History<Pose>.new()

pub live address = link.address_of(@round.puzzle.city, @dealt.seed)
pub live opened_as_rehearsal = @dealt.round.is_rehearsal
pub live can_undo = @history.can_undo()
pub live has_verdict = @movement.has_verdict()

// A rehearsal that a link opens counts as any other does.
task note_opening_rehearsal {
  if @opened_as_rehearsal { note_rehearsal() }
}

pub fn advance(shown: Pose, seconds: F64) {
  @movement.hold_at(@round, if stillness.is_on { @angle } else { none })
  @movement.advance(@round, shown, seconds)
  if @has_verdict { scoreboard.unfreeze() }
}

pub fn turn(degrees: F64) { @movement.turn_by(@round, degrees) }

pub fn stop_turning() { @movement.stop_turning() }

pub fn turn_her_to(chosen: Angle) { @angle = chosen }

pub fn start_building() { @round.start_building() }

pub fn peek() { @round.peek() }

pub fn rehearse() {
  if not @round.rehearse() { return }
  @movement.begin_rehearsal(@round)
  @history.clear()
  scoreboard.unfreeze()
  note_rehearsal()
}

fn note_rehearsal() {
  dealing.record_rehearsal(@round.puzzle)
  link.forget()
}

pub fn bend(joint: Joint, position: Bend) { change_answer(@round.answer.bent(joint, position)) }

pub fn click(joint: Joint) { bend(joint, @round.answer.next_bend(joint)) }

pub fn straighten() { change_answer(Pose.straight()) }

pub fn swap_sides() {
  if @round.is_rehearsing() { change_answer(@round.answer.reflected()) }
}

pub fn press_hint() { @round.press_hint() }

fn change_answer(answer: Pose) {
  if @round.phase != :building or answer == @round.answer { return }
  @history.record(@round.answer)
  @round.set_answer(answer)
}

pub fn take_back() {
  var answer = copy @round.answer
  if @round.phase == :building and @history.undo(edit answer) { @round.set_answer(answer) }
}

pub fn close_lid() {
  if @round.phase != :building { return }
  @round.close_lid()
  @movement.begin_reveal(@round)
  link.forget()
  dealing.record_closed_lid(@round.puzzle)
  scoreboard.freeze()
  scoreboard.record(@round.puzzle.city, @round.stars_won())

  // This goes straight past both the reveal and its confetti.
  if Window.matches_media("(prefers-reduced-motion: reduce)") { advance(@round.answer, 60.0) }
}

pub fn skip_reveal() { advance(@round.answer, fitting.finished) }

fn play_in(city: City) {
  @dealt = dealing.next_deal(city)
  @round = @dealt.round
  @movement = Motion(@round)
  @angle = @round.puzzle.clearest_angle()
  @history.clear()
  scoreboard.unfreeze()
  link.forget()
}

pub fn play_again() { play_in(@round.puzzle.city) }

// Choosing the city that she's already in doesn't throw away a round that's under way.
pub fn travel_to(city: City) {
  if city != @round.puzzle.city or @has_verdict { play_in(city) }
}
