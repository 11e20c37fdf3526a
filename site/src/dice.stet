// Chance is behind a port, so that a test can load the dice.
pub port Dice {
  // The first seed that a fresh deal tries.
  roll() -> Int
}

pub data FairDice {}

pub FairDice is Dice {
  fn roll(self) -> Int { Random.below(1_000_000) }
}
