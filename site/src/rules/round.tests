fn in_paris() -> Round { Round(Puzzle.deal(:paris, 1)) }

fn stars_after(peeks: Int) -> Stars {
  var round = in_paris()
  round.start_building()
  for _ in 0..peeks {
    round.peek()
    round.start_building()
  }

  round.set_answer(copy round.puzzle.target)
  round.close_lid()
  round.stars_won()
}

expect [0, 1, 2, 3, 9].map(stars_after) == [3, 3, 2, 1, 1]

test "steps that are out of turn do nothing" {
  var round = in_paris()
  round.peek()
  round.close_lid()
  expect round.phase == :studying and round.peeks == 0

  round.start_building()
  round.close_lid()
  round.peek()
  round.start_building()
  expect round.phase == :revealed and round.stars_won() == 0
}

test "a rehearsal begins while studying or after a miss, and has no peeks or stars" {
  var round = in_paris()
  round.start_building()
  expect not round.rehearse()
  round.peek()
  expect round.rehearse()
  round.peek()
  expect round.is_rehearsing() and round.peeks == 1

  round.close_lid()
  expect round.rehearse()
  round.set_answer(copy round.puzzle.target)
  round.close_lid()
  expect round.verdict() == :fits and round.stars_won() == 0
  expect not round.rehearse()
}
