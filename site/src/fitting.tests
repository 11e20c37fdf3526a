import test_tabs { BrowserTab, css, wait }
import ./playing { build, color, heading, open_game, positions, right_answer, submit }
import ./rules/pose { Pose }
import ./rules/puzzle { Puzzle }
import ./rules/sight { as_seen }
import ./rules/tour { City }

fn scene_at(puzzle: Puzzle, answer: Pose, seconds: F64) -> Scene {
  var round = Round(puzzle)
  round.start_building()
  round.set_answer(answer)
  round.close_lid()

  var motion = Motion(round)
  motion.begin_reveal(round)
  motion.advance(round, answer, seconds)
  Scene(round, motion)
}

fn widest_gap(staged: Scene) -> F64 {
  gaps = staged.her.body.bones.map(bone => {
    (staged.mannequin.body.bone(bone.part, bone.side).end() - bone.end()).length()
  })

  gaps.max() else 0.0
}

test "the figures turn until a right answer lines up with her, bone for bone" {
  for city in City.all {
    puzzle = Puzzle.deal(city, 3)
    expect widest_gap(scene_at(puzzle, puzzle.target, 0.0)) > 30.0
    expect widest_gap(scene_at(puzzle, puzzle.target, aligned)) < 0.001
  }
}

test "a mannequin that was left turned doesn't jump, or spoil the view of the mistakes" {
  var round = Round(Puzzle.deal(:paris, 4))
  var motion = Motion(round)
  round.start_building()
  motion.turn_by(round, 30.0)
  motion.advance(round, round.answer, 1.0)
  round.close_lid()
  motion.begin_reveal(round)
  expect Scene(round, motion).stand.yaw.is_near(55.0 + 30.0, 0.001)

  motion.advance(round, round.answer, finished)
  expect Scene(round, motion).stand.yaw.is_near(best_viewing_yaw(round), 0.001)
}

test "a reveal starts from where she's held, whatever the switch then does, and ends as ever" {
  var round = Round(Puzzle.deal(:paris, 4))
  expect round.rehearse()
  var motion = Motion(round)
  motion.set_held(round, true)
  motion.set_angle(round, 4)
  motion.advance(round, round.answer, 3.0)
  held = Scene(round, motion).her

  round.close_lid()
  motion.begin_reveal(round)
  motion.set_held(round, false)
  motion.set_angle(round, 0)
  motion.advance(round, round.answer, turn_starts)
  expect Scene(round, motion).her == held
  motion.advance(round, round.answer, 2.5)
  expect Scene(round, motion) == scene_at(round.puzzle, round.answer, 3.0)
}

test "skipping the reveal leaves no confetti in the air, and doesn't move her rocking on" {
  var round = Round(Puzzle.deal(:paris, 4))
  var motion = Motion(round)
  round.start_building()
  round.set_answer(copy round.puzzle.target)
  motion.advance(round, round.answer, 1.0)
  before = motion.her_turn()

  round.close_lid()
  motion.begin_reveal(round)
  motion.skip_reveal_and_confetti(round)
  expect motion.has_verdict() and Scene(round, motion).confetti_seconds >= confetti_aloft
  expect motion.her_turn() == before
}

test "a lone mistake's dotted line follows her own limb" {
  puzzle = Puzzle.deal(:paris, 4)
  staged = scene_at(puzzle, puzzle.target.bent(:right_hip, :back), finished)
  [correction] = staged.corrections else panic("there should be one")
  expect correction.bones.map(bone => bone.part.name) == ["thigh", "shin", "foot"]
  for bone in correction.bones {
    expect (staged.her.body.bone(bone.part, :right).end() - bone.end()).length() < 0.001
  }
}

test "a wrong hip and a wrong knee each show their own part of her leg" {
  puzzle = Puzzle.deal(:paris, 4)
  answer = puzzle.target.bent(:right_hip, :back).bent(:right_knee, :folded)
  staged = scene_at(puzzle, answer, finished)
  parts = staged.corrections.map(it => it.bones.map(bone => bone.part.name).join(" "))
  expect parts == ["thigh", "shin foot"]
  for bone in staged.corrections.flat_map(it => it.bones) {
    expect (staged.her.body.bone(bone.part, :right).end() - bone.end()).length() < 0.001
  }
}

test "the looking glass only comes out for a mirror image" {
  puzzle = Puzzle.deal(:paris, 4)
  expect scene_at(puzzle, puzzle.target.reflected(), finished).has_mirror
  expect not scene_at(puzzle, puzzle.target.reflected().bent(:spine, :left), finished).has_mirror
}

test "the trunk only shuts on the right answer" {
  puzzle = Puzzle.deal(:paris, 4)
  right = scene_at(puzzle, puzzle.target, finished).trunk
  expect right.lid_gap == 0.0 and right.front_raised == 1.0 and right.destination == "Paris"

  wrong = scene_at(puzzle, puzzle.target.reflected(), finished + 1.0)
  expect wrong.trunk.lid_gap is none and wrong.trunk.front_raised == 0.0
  expect wrong.confetti_seconds == 0.0 and wrong.mannequin.at == vec3(96.0, 100.0, 0.0)
}

fn listed(tab: BrowserTab, part: Str) -> Text { tab.texts(css(".mistakes {part}")).join(" / ") }

test "the verdict waits for the reveal, and a right answer fits" with test_tabs {
  tab = open_game()
  build(tab, right_answer)
  tab.click("Close the lid")
  wait(2s)
  expect heading(tab) == "Will she fit?"
  wait(4s)
  expect heading(tab) == "She fits!" and listed(tab, "li") == ""

  // The trunk's green leather now covers its red lining.
  front = color(tab, 0.0, 15.0)
  expect front.g > front.r + 40
}

test "exchanging left and right is called a mirror image" with test_tabs {
  tab = open_game()
  submit(tab, ["Spine: Back", "Right elbow: To head", "Left hip: Out"])
  expect heading(tab) == "A mirror image!"
  expect listed(tab, "strong") == "Left elbow / Right elbow / Left hip / Right hip"
}

test "a mirror image with a bend missing isn't called one" with test_tabs {
  tab = open_game()
  submit(tab, ["Spine: Back", "Right elbow: To head"])
  expect heading(tab) == "The lid won't shut"
  expect tab.is_visible("3 joints are wrong. The dotted lines show what she did.")
  expect listed(tab, ".tag") == "1 / 2 / 3"
  expect listed(tab, "strong") == "Left elbow / Right elbow / Right hip"
  expect listed(tab, "em") == "Sides swapped / Sides swapped / Forgotten"
  expect listed(tab, "li:last-child small") == "Hers: out. Yours: straight."
}

test "a wrong joint is ringed on both figures in its kind's color, with its limb traced"
    with test_tabs {
  tab = open_game()
  submit(tab, right_answer + ["Left knee: Half bent"])
  expect listed(tab, "em") == "Extra bend"

  // That knee is 9 cm to the side and 56 cm up, so at 30 degrees it's drawn at about (104, 55).
  ring = color(tab, 104.0 - 6.5, 55.0)
  expect (ring.r, ring.g, ring.b) == (0xc9, 0xf2, 0x6b)

  puzzle = Puzzle.deal(:paris, 4)
  her_base = as_seen(scene_at(puzzle, puzzle.target, aligned).her.at)
  expect color(tab, her_base.x + 8.0 - 6.5, her_base.y - 42.0) == ring

  // The shin should have hung straight down from there.
  expect color(tab, 106.0, 28.0).g > color(tab, 118.0, 28.0).g + 30
}

test "a new pose starts with a straight mannequin, and nothing to undo" with test_tabs {
  tab = open_game()
  submit(tab, ["Spine: Left"])
  tab.click("Try a new pose")
  expect heading(tab) == "Study her pose" and tab.address() == "/"
  build(tab, [])
  expect positions(tab) == "-, -, -, -, -, -, -"
  expect tab.is_disabled("Undo") and tab.is_disabled("Close the lid")
}

test "a double click on the way back from a peek doesn't close the lid" with test_tabs {
  tab = open_game()
  build(tab, ["Spine: Left"])
  tab.click("Peek (1 free)")
  tab.double_click("Back to the mannequin")
  expect heading(tab) == "Bend the mannequin"
}

test "a press on Skip that comes just too late doesn't throw the verdict away" with test_tabs {
  set_time_limit(120s)
  tab = open_game()
  build(tab, ["Spine: Left"])
  tab.click("Close the lid")
  tab.hover("Skip to the verdict")
  wait(5200ms)
  tab.pointer_down()
  tab.pointer_up()
  expect heading(tab) == "The lid won't shut"
}
