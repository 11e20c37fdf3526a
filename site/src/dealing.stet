// Deals each round, and saves the poses that a fresh deal has to pass over.
import storage
import ./dice { Dice }
import ./link
import ./rules/deal { Deal }
import ./rules/last_closed { LastClosed }
import ./rules/puzzle { Puzzle }
import ./rules/rehearsed { Rehearsed }
import ./rules/tour { City }
import ./scoreboard

live rehearsed = storage.slot("rehearsed", Rehearsed())
live last_closed = storage.slot("last_closed", LastClosed())

pub fn opening_deal() -> Deal {
  city = link.named_city() else scoreboard.progress.first_unplayed() else :paris
  seed = link.named_seed() else return roll_in(city)
  Deal.linked(city, seed, @rehearsed.value)
}

pub fn next_deal(city: City) -> Deal {
  // A tab that was frozen hasn't heard what the others played meanwhile.
  @rehearsed.read_again()
  @last_closed.read_again()
  roll_in(city)
}

fn roll_in(city: City) -> Deal {
  Deal.fresh(city, Dice.roll(), @rehearsed.value, @last_closed.value)
}

pub fn record_rehearsal(puzzle: Puzzle) {
  @rehearsed.change(it => it.record(puzzle.city, puzzle.target))
}

pub fn record_closed_lid(puzzle: Puzzle) {
  @last_closed.change(it => it.record(puzzle.city, puzzle.target))
}
