import extra/space
import ./rules/samples { tapped }
import ./rules/sight { Angle, angle_degrees }
import ./rules/tour { City }

// Her hips don't bend with any joint, so they show which way a figure faces.
fn front(figure: Figure) -> Vector {
  figure.body.bone(:pelvis, :left).turn.rotate(vec3(0.0, 0.0, 1.0))
}

fn degrees_between(a: Vector, b: Vector) -> F64 { space.angle_between(a, b).to_degrees() }

// Every frame of one whole rock.
fn frames(round: Round, take motion: Motion) -> List<Scene> {
  var scenes = List<Scene>()
  for _ in 0..300 {
    motion.advance(round, round.answer, 1.0 / 60.0)
    scenes.push(Scene(round, motion))
  }

  scenes
}

test "her turn is small, and passes every angle at which her joints were checked" {
  for city in City.all {
    round = Round(Puzzle.deal(city, 2))
    fronts = frames(round, Motion(round)).map(it => front(it.her))
    for degrees in angle_degrees {
      checked = round.puzzle.facing.turned(degrees).rotation().rotate(vec3(0.0, 0.0, 1.0))
      expect fronts.any(it => degrees_between(it, checked) < 0.5)
      expect fronts.all(it => degrees_between(it, checked) < 45.0)
    }
  }
}

test "the mannequin never faces her way, however hard it's turned" {
  is_rehearsal = each(false, true)
  for city in City.all {
    for (seed, pull) in [(1, -900.0), (1, 900.0), (2, -900.0), (2, 900.0)] {
      var round = Round(Puzzle.deal(city, seed))
      if is_rehearsal { _ = round.rehearse() } else { round.start_building() }
      var motion = Motion(round)
      motion.turn_by(round, pull)
      expect frames(round, motion)
        .all(it => degrees_between(front(it.her), front(it.mannequin)) > 35.0)
    }
  }
}

test "held at any angle, she faces that way, and nothing on the stage moves" {
  is_rehearsal = each(false, true)
  angle: Angle = each(0, 1, 2, 3, 4)
  for city in City.all {
    var round = Round(Puzzle.deal(city, 2))
    if is_rehearsal { _ = round.rehearse() }
    var motion = Motion(round)
    motion.set_held(round, true)
    motion.set_angle(round, angle)
    first = Scene(round, motion)
    expect first.trunk.yaw == round.puzzle.facing.yaw + 10.0 * F64(angle - 2)
    expect frames(round, motion).all(it => it == first)
  }
}

test "while she's held, the mannequin, the curtain and the camera settle within two seconds" (
  taps: List<Joint>,
  pull: i8,
  is_rehearsal: Bool,
  is_peek: Bool,
) {
  set_time_limit(120s)
  var round = Round(Puzzle.deal(:paris, 41))
  if is_rehearsal { _ = round.rehearse() } else { round.start_building() }
  var motion = Motion(round)
  motion.set_held(round, true)
  motion.set_angle(round, 2)
  motion.advance(round, round.answer, 1.0)
  round.set_answer(tapped(taps))
  motion.turn_by(round, F64(pull))
  if is_peek { round.peek() }
  for _ in 0..120 { motion.advance(round, round.answer, 1.0 / 60.0) }

  settled = Scene(round, motion)
  motion.advance(round, round.answer, 10.0)
  later = Scene(round, motion)
  expect later.curtain == settled.curtain and later.focus == settled.focus
  for index, bone in later.mannequin.body.bones {
    expect (bone.end() - settled.mannequin.body.bones[index].end()).length() < 1e-9
  }
}
