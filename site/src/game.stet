// The state of the game, and the moves that change it.
import router
import storage
import extra/undo
import ./dice { Dice }
import ./motion { Motion }
import ./fitting
import ./rules/deal { Deal }
import ./rules/last_closed { LastClosed }
import ./rules/pose { Bend, Joint, Pose }
import ./rules/progress { Progress }
import ./rules/rehearsed { Rehearsed }
import ./rules/sight { Glance }
import ./rules/tour { City }
import ./stillness

live saved = storage.slot("tour", Progress())
live rehearsed = storage.slot("rehearsed", Rehearsed())
live last_closed = storage.slot("last_closed", LastClosed())

data Tour { progress: Progress, is_unreadable: Bool }

live saved_tour = Tour { progress: @saved.value, is_unreadable: @saved.is_unreadable }

// Stars are saved as soon as they're won. Until the verdict, the page shows the tour as it was.
var before_reveal: Tour? = none
live tour = if @before_reveal is some(before) and not @has_verdict { before } else { @saved_tour }

pub live progress = @tour.progress
pub live has_lost_stars = @tour.is_unreadable

// An address such as /?city=prague&pose=12 always opens on the same pose.
var dealt = match (router.query("pose") else "").to_int() {
  some(seed) => Deal.linked(opening_city(), seed, @rehearsed.value)
  none => fresh_deal(opening_city())
}

pub var round = @dealt.round
pub var movement = Motion(@round)
pub var glance = @round.puzzle.clearest_glance()  // Where she stands while she holds still.
var history = undo.History<Pose>.new()

pub live address = "/?city={@round.puzzle.city.name}&pose={@dealt.seed}"
pub live opened_as_rehearsal = @dealt.round.is_rehearsal
pub live can_undo = @history.can_undo()
pub live has_verdict = @movement.has_verdict()

fn opening_city() -> City {
  if City.from_name(router.query("city") else "") is some(named) { return named }
  @saved.value.first_unplayed() else :paris
}

fn fresh_deal(city: City) -> Deal {
  Deal.fresh(city, Dice.roll(), @rehearsed.value, @last_closed.value)
}

// A rehearsal that a link opens counts as any other does.
task note_opening_rehearsal {
  if @opened_as_rehearsal { note_rehearsal() }
}

pub fn advance(shown: Pose, seconds: F64) {
  @movement.hold_at(@round, if stillness.is_on { @glance } else { none })
  @movement.advance(@round, shown, seconds)
}

pub fn turn(degrees: F64) { @movement.turn_by(@round, degrees) }

pub fn stop_turning() { @movement.stop_turning() }

pub fn turn_her_to(chosen: Glance) { @glance = chosen }

pub fn start_building() { @round.start_building() }

pub fn peek() { @round.peek() }

pub fn rehearse() {
  if not @round.rehearse() { return }
  @movement.begin_rehearsal(@round)
  @history.clear()
  @before_reveal = none
  note_rehearsal()
}

fn note_rehearsal() {
  (city, pose) = (@round.puzzle.city, @round.puzzle.target)
  @rehearsed.change(it => it.remember(city, pose))
  forget_link()
}

pub fn bend(joint: Joint, position: Bend) { change_answer(@round.answer.bent(joint, position)) }

pub fn click(joint: Joint) { bend(joint, @round.answer.next_bend(joint)) }

pub fn straighten() { change_answer(Pose.straight()) }

pub fn swap_sides() {
  if @round.is_rehearsing() { change_answer(@round.answer.reflected()) }
}

pub fn press_hint() { @round.press_hint() }

fn change_answer(answer: Pose) {
  if @round.phase != :building or answer == @round.answer { return }
  @history.record(@round.answer)
  @round.set_answer(answer)
}

pub fn take_back() {
  var answer = copy @round.answer
  if @round.phase == :building and @history.undo(edit answer) { @round.set_answer(answer) }
}

pub fn close_lid() {
  if @round.phase != :building { return }
  @round.close_lid()
  @movement.begin_reveal(@round)
  forget_link()

  @before_reveal = @saved_tour
  (city, pose, stars) = (@round.puzzle.city, @round.puzzle.target, @round.stars_won())
  @last_closed.change(it => it.record(city, pose))
  if stars > 0 { @saved.change(it => it.record(city, stars)) }

  // This goes straight past both the reveal and its confetti.
  if Window.matches_media("(prefers-reduced-motion: reduce)") { advance(@round.answer, 60.0) }
}

pub fn skip_reveal() { advance(@round.answer, fitting.finished) }

fn play_in(city: City) {
  // A tab that was frozen hasn't heard what the others played meanwhile.
  @rehearsed.read_again()
  @last_closed.read_again()
  @dealt = fresh_deal(city)
  @round = @dealt.round
  @movement = Motion(@round)
  @glance = @round.puzzle.clearest_glance()
  @history.clear()
  @before_reveal = none
  forget_link()
}

// Once a link's try for stars is over, a reload mustn't go back to it.
fn forget_link() { router.replace("/") }

pub fn play_again() { play_in(@round.puzzle.city) }

// Choosing the city that she's already in doesn't throw away a round that's under way.
pub fn travel_to(city: City) {
  if city != @round.puzzle.city or @has_verdict { play_in(city) }
}
