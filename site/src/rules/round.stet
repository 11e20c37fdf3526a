// One try at one pose: study it, rebuild it, and close the lid.
// In a rehearsal, it's rebuilt with her in view, for no stars.
import ./pose { Pose }
import ./puzzle { Puzzle }
import ./verdict { Mistake, Verdict, judge }

pub type Phase = studying | building | revealed

pub type Stars = Int where 0 <= it <= 3

// Presses of Hint since the answer last changed. A third adds nothing, so it isn't counted.
pub type HintPresses = Int where 0 <= it <= 2

pub type Round {
  pub readonly puzzle: Puzzle,
  pub readonly answer: Pose = Pose.straight(),
  pub readonly phase: Phase = :studying,
  pub readonly peeks: Size = 0,
  pub readonly is_rehearsal: Bool = false,
  pub readonly hint_presses: HintPresses = 0,
}
  claim not (@is_rehearsal and @phase == :studying)

pub fn Round.new(take puzzle: Puzzle) -> Round {
  claim result.phase == :studying and result.peeks == 0 and result.answer == Pose.straight()
  claim identical(result.puzzle, puzzle) and not result.is_rehearsal

  Round { puzzle }
}

pub fn Round.start_building(edit self) {
  claim @phase == if old @phase == :studying { Phase.building } else { old @phase }
  claim identical(self, Round { ..old self, phase: @phase })

  if @phase == :studying { @phase = :building }
}

// Goes back for another look at her.
pub fn Round.peek(edit self) {
  claim if old @phase == :building and not old @is_rehearsal {
    @phase == :studying and @peeks == old @peeks + 1
  } else {
    identical(self, old self)
  }

  claim identical(self, Round { ..old self, phase: @phase, peeks: @peeks })

  if @phase != :building or @is_rehearsal { return }
  @phase = :studying
  @peeks += 1
}

// Gives up this try's stars. Returns false, unless she's being studied or the answer has missed.
pub fn Round.rehearse(edit self) -> Bool {
  spec has_missed = old @phase == :revealed and old @answer != old @puzzle.target
  claim result == (old @phase == :studying or has_missed)
  claim if result { @is_rehearsing() and @hint_presses == 0 } else { identical(self, old self) }
  claim @answer == old @answer and identical(@puzzle, old @puzzle)

  if @phase == :building or (@phase == :revealed and @verdict() == :fits) { return false }
  @phase = :building
  @is_rehearsal = true
  @hint_presses = 0
  true
}

// Whether this is a rehearsal whose lid is still open.
pub fn Round.is_rehearsing(self) -> Bool { @is_rehearsal and @phase == :building }

pub fn Round.set_answer(edit self, answer: Pose) {
  // Nobody can build while they're studying her, or mend an answer that has been judged.
  claim @answer == if @phase == :building { answer } else { old @answer }
  claim @hint_presses == if @answer == old @answer { old @hint_presses } else { 0 }
  claim identical(self, Round { ..old self, answer: @answer, hint_presses: @hint_presses })

  if @phase != :building or answer == @answer { return }
  @answer = answer
  @hint_presses = 0
}

pub fn Round.press_hint(edit self) {
  claim @hint_presses == min(old @hint_presses + if @is_rehearsing() { 1 } else { 0 }, 2)
  claim identical(self, Round { ..old self, hint_presses: @hint_presses })

  if @is_rehearsing() and @hint_presses < 2 { @hint_presses += 1 }
}

pub fn Round.close_lid(edit self) {
  claim @phase == if old @phase == :building { Phase.revealed } else { old @phase }
  claim identical(self, Round { ..old self, phase: @phase })

  if @phase == :building { @phase = :revealed }
}

pub fn Round.verdict(self) -> Verdict { judge(@puzzle.target, @answer) }

pub fn Round.mistakes(self) -> List<Mistake> { verdict.mistakes(@puzzle.target, @answer) }

pub fn Round.free_peeks_left(self) -> Int { max(@puzzle.city.free_peeks - @peeks, 0) }

// Each peek past the free ones costs a star, but the last star is never taken.
pub fn Round.stars_at_stake(self) -> Stars {
  claim (result == 3) == (@peeks <= @puzzle.city.free_peeks)
  claim (result == 2) == (@peeks == @puzzle.city.free_peeks + 1)
  claim result >= 1

  3 - (@peeks - @puzzle.city.free_peeks).clamp(0, 2)
}

pub fn Round.stars_won(self) -> Stars {
  claim (result > 0) == (@phase == :revealed and @answer == @puzzle.target and not @is_rehearsal)
  claim result == 0 or result == @stars_at_stake()

  if @is_rehearsal { return 0 }
  if @phase == :revealed and @verdict() == :fits { @stars_at_stake() } else { 0 }
}
