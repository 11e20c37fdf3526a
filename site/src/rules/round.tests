fn in_paris() -> Round { Round(Puzzle.deal(:paris, 1)) }

fn stars_after(peeks: Int) -> Stars {
  var round = in_paris()
  round.start_building()
  for _ in 0..peeks {
    round.peek()
    round.start_building()
  }

  round.set_answer(copy round.puzzle.target)
  round.close_lid()
  round.stars_won()
}

expect [0, 1, 2, 3, 9].map(stars_after) == [3, 3, 2, 1, 1]

test "steps that are out of turn do nothing" {
  var round = in_paris()
  round.peek()
  round.close_lid()
  expect round.phase == :studying and round.peeks == 0

  round.start_building()
  round.close_lid()
  round.peek()
  round.start_building()
  expect round.phase == :revealed and round.stars_won() == 0
}
