import test_tabs { BrowserTab, wait }
import ../motion { Motion }
import ../playing { color, open_game, rehearse }
import ../rules/pose { Pose }
import ../rules/puzzle { Puzzle }
import ../rules/round { Round }
import ../scene { Scene }

with test_tabs

// She's rocking, so this looks along a line through the joint for a ring in any of the colors.
fn is_ringed(tab: BrowserTab, figure: Figure, joint: Joint) -> Bool {
  pivot = pivot_of(figure, joint)
  List.filled_by(21, step => F64(step - 10)).any(across => {
    found = color(tab, pivot.x + across, -pivot.y)
    MistakeKind.all.any(
      kind => color_of(kind) == "#{found.r.hex(2)}{found.g.hex(2)}{found.b.hex(2)}"
    )
  })
}

// Which of the elbows and the left knee are ringed, on her and then on the mannequin.
fn rings(tab: BrowserTab, answer: Pose) -> List<Text> {
  var round = Round(Puzzle.deal(:paris, 4))
  expect round.rehearse()
  round.set_answer(answer)
  staged = Scene(round, Motion(round))
  joints: List<Joint> = [:left_elbow, :right_elbow, :left_knee]
  [staged.her, staged.mannequin].flat_map(
    figure => joints.filter(joint => is_ringed(tab, figure, joint)).map(joint => joint.name)
  )
}

test "a hint rings its joint alone on both figures, and a mirror image rings nothing" {
  set_time_limit(180s)
  hers = Puzzle.deal(:paris, 4).target
  tab = open_game()
  rehearse(tab, ["Spine: Back", "Right elbow: To head", "Left hip: Out", "Hint"])

  // Her rock has come back to its middle after each of these waits.
  wait(2500ms)
  expect rings(tab, hers.reflected()) == []
  for step in ["Left knee: Folded", "Hint"] { tab.click(step) }
  wait(2500ms)
  expect rings(tab, hers.reflected().bent(:left_knee, :folded)) == ["left_elbow", "left_elbow"]
  tab.click("Right knee: Folded")
  wait(2500ms)
  expect rings(tab, hers.reflected().bent(:left_knee, :folded)) == []
}
