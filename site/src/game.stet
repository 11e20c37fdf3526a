// The state of the game, and the moves that change it.
import ./rules/puzzle { Puzzle }
import ./rules/round { Round }
import ./rules/tour { City }

pub var round = new_round(:paris)

fn new_round(city: City) -> Round { Round(Puzzle.deal(city, Random.below(1_000_000))) }
