import ./pose { every_pose }
import ./puzzle { Puzzle }

test "for every answer, the help is what the closed lid shows" {
  set_time_limit(120s)
  var start = Round(each(Puzzle.deal(:paris, 4), Puzzle.deal(:vienna, 0)))
  expect start.rehearse()
  for answer in every_pose() {
    var round = copy start
    round.set_answer(answer)
    var judged = copy round
    judged.close_lid()
    listed = judged.mistakes()
    expect differing_joints(round) == listed.size and hint_for(round) is none

    for presses in 1..=3 {
      round.press_hint()
      expected: Hint? = match judged.verdict() {
        :fits => none
        :mirrored => :mirror_image
        :jammed => :wrong_joint(
          listed[0].joint,
          listed[0].kind,
          if presses == 1 { none } else { listed[0].wanted },
        )
      }

      expect hint_for(round) == expected
    }
  }
}

test "a hint doesn't outlast the lid, or come back in the next rehearsal" {
  var round = Round(Puzzle.deal(:paris, 4))
  expect round.rehearse()
  round.press_hint()
  expect hint_for(round) == Hint.wrong_joint(:spine, :forgotten, none)
  round.close_lid()
  expect hint_for(round) is none and differing_joints(round) is none
  expect round.rehearse()
  expect hint_for(round) is none
}
