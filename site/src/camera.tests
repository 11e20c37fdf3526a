// A joint that nothing covers is still no use if it's out of the picture.
import test_tabs { css }
import ./motion { Motion }
import ./playing { build, open_game, pixel, positions }
import ./rules/pose { every_pose }
import ./rules/puzzle { Puzzle }
import ./rules/round { Round }
import ./rules/samples { every_puzzle }
import ./rules/sight { as_seen }
import ./rules/tour { City }
import ./scene { Figure, Scene }

// Phones that are held both ways, each side of the change to a wide shot, and large windows.
const canvases = [
  (304.0, 250.0), (374.0, 370.0), (208.0, 288.0), (484.0, 351.0), (559.0, 250.0), (560.0, 850.0),
  (866.0, 670.0), (1200.0, 510.0), (208.0, 222.0), (464.0, 141.0),
]

// The canvases on which some of the figure would be cut off.
fn cropping(figure: Figure, focus: F64, sizes: [(F64, F64)] = canvases) -> List<(F64, F64)> {
  balls = figure.body.bones.flat_map(
    bone => [0.0, 1.0].map(end => (as_seen(figure.at + bone.along(end)), bone.radius(end)))
  )
  sizes.filter(((width, height)) => {
    camera = Camera(width, height, focus)
    not balls.all(((center, radius)) => {
      (x, y) = pixel(camera, center.x, center.y)
      margin = radius * camera.scale
      margin <= x <= width - margin and margin <= y <= height - margin
    })
  })
}

// Watches one whole rock, in eight steps.
fn expect_her_in_view(round: Round, edit motion: Motion) {
  for _ in 0..8 {
    staged = Scene(round, motion)
    expect cropping(staged.her, staged.focus) == []
    expect staged.curtain == 0.0 and staged.trunk.front_raised == 0.0
    expect staged.trunk.lid_gap is none
    motion.advance(round, round.answer, 0.625)
  }
}

test "in every puzzle, all of her is in the picture as she rocks, for a peek and in a rehearsal" {
  set_time_limit(5m)
  for puzzle in every_puzzle() {
    var round = Round(puzzle)
    var motion = Motion(round)
    expect_her_in_view(round, edit motion)

    round.start_building()
    motion.advance(round, round.answer, 5.0)
    round.peek()
    motion.advance(round, round.answer, 1.0)
    expect_her_in_view(round, edit motion)

    // This rehearsal begins before the curtain has had time to rise.
    round.start_building()
    motion.advance(round, round.answer, 5.0)
    round.peek()
    expect round.rehearse()
    motion.begin_rehearsal(round)
    expect_her_in_view(round, edit motion)
  }
}

test "in every puzzle, all of her is in the picture at each angle that she can be held at" {
  set_time_limit(5m)
  for puzzle in every_puzzle() {
    round = Round(puzzle)
    var motion = Motion(round)
    for angle in 0..5 {
      motion.set_held(round, true)
      motion.set_angle(round, angle)
      her = Scene(round, motion).her

      // The camera is on her while she's studied, and on both figures in a rehearsal.
      expect cropping(her, -1.0) == [] and cropping(her, 0.0) == []
    }
  }
}

test "the mannequin is in the picture in every pose, and both are when a miss is marked" {
  set_time_limit(5m)
  puzzles = City.all.flat_map(city => [1, 2, 3].map(seed => Puzzle.deal(city, seed)))
  for index, answer in every_pose() {
    var round = Round(puzzles[index % puzzles.size])
    var motion = Motion(round)
    round.start_building()
    round.set_answer(answer)
    motion.advance(round, answer, 1.0)
    building = Scene(round, motion)
    expect cropping(building.mannequin, building.focus) == []

    round.close_lid()
    motion.begin_reveal(round)
    motion.advance(round, answer, 5.0)
    judged = Scene(round, motion)
    expect cropping(judged.mannequin, judged.focus) == []
    expect cropping(judged.her, judged.focus) == []
  }
}

test "in a rehearsal, the mannequin is in the picture in every pose, however it's turned" {
  set_time_limit(5m)
  puzzles = City.all.flat_map(city => [0, 999999].map(seed => Puzzle.deal(city, seed)))
  for index, answer in every_pose() {
    var round = Round(puzzles[index % puzzles.size])
    expect round.rehearse()
    round.set_answer(answer)
    var motion = Motion(round)
    for degrees in [-30.0, 30.0, 30.0] {
      motion.turn_by(round, degrees)
      motion.advance(round, answer, 1.0)
      staged = Scene(round, motion)
      expect cropping(staged.mannequin, staged.focus) == []
    }
  }
}

test "on a phone, a tap takes the joint that's drawn under the finger" with test_tabs {
  tab = open_game()
  tab.resize(390, 844)
  build(tab, [])

  // The close-up shows 208 by 240 cm. The left knee is 5 cm right of its middle, and 34 cm below.
  box = tab.bounding_box(css("canvas"))
  scale = min(box.width / 208.0, box.height / 240.0)
  tab.finger_down(css("canvas"), box.width / 2.0 + 5.0 * scale, box.height / 2.0 + 34.0 * scale)
  tab.finger_up()
  expect positions(tab) == "-, -, -, -, -, Half bent, -"
}

test "a rehearsal opens with both figures whole" with test_tabs {
  set_time_limit(120s)
  (width, height) = each((1280, 800), (390, 800), (844, 390))
  tab = open_game("/?city=istanbul&pose=5")
  tab.resize(width, height)
  tab.click("Rehearse this pose")

  box = tab.bounding_box(css("canvas"))
  var round = Round(Puzzle.deal(:istanbul, 5))
  expect round.rehearse()
  var motion = Motion(round)
  for _ in 0..50 {
    motion.advance(round, round.answer, 0.1)
    Scene { her, mannequin, focus, .. } = Scene(round, motion)
    for figure in [her, mannequin] {
      expect cropping(figure, focus, [(box.width, box.height)]) == []
    }
  }
}

test "in a rehearsal on a phone, a tap takes the joint that's drawn under the finger"
    with test_tabs {
  tab = open_game()
  tab.resize(390, 800)
  tab.click("Rehearse this pose")

  // The picture shows 400 by 240 cm. The left knee is 101 cm right of its middle, and 34 cm below.
  box = tab.bounding_box(css("canvas"))
  scale = min(box.width / 400.0, box.height / 240.0)
  tab.finger_down(css("canvas"), box.width / 2.0 + 101.0 * scale, box.height / 2.0 + 34.0 * scale)
  tab.finger_up()
  expect positions(tab) == "-, -, -, -, -, Half bent, -"
}
