import test_tabs { wait }
import ./motion { Motion }
import ./playing { letter_at, open_game, rehearse }
import ./rules/round { Round }
import ./rules/samples { every_puzzle }
import ./scene { Scene }

fn drawn(her: Figure, bone: Bone, share: F64) -> Point { as_seen(her.at + bone.along(share)).xy() }

fn expect_tags_clear(staged: Scene) {
  Scene { her, tags, .. } = staged
  expect tags.map(tag => tag.side.name) == ["left", "right", "left", "right"]
  for index, tag in tags {
    limb = her.body.bone(if index < 2 { :hand } else { :foot }, tag.side)
    expect (tag.knot - drawn(her, limb, 1.0)).length() < 3.0
    expect -193.5 <= tag.center.x <= 3.0 and -23.5 <= tag.center.y <= 193.0
    expect tags[..index].all(other => (other.center - tag.center).length() >= 13.0)

    // A tag's radius is 6.5, and a hint's ring reaches 8.3 from its joint.
    for joint in Joint.all {
      expect (drawn(her, her.body.hinge(joint).below, 0.0) - tag.center).length() >= 14.8
    }
  }
}

test "in every puzzle, her tags stay in the picture, clear of each joint and of each other" {
  set_time_limit(10m)
  for puzzle in every_puzzle() {
    var round = Round(puzzle)
    expect Scene(round, Motion(round)).tags == [] and round.rehearse()
    var motion = Motion(round)

    // These run from one end of her turn to the other.
    motion.advance(round, round.answer, 1.25)
    for _ in 0..=12 {
      expect_tags_clear(Scene(round, motion))
      motion.advance(round, round.answer, 2.5 / 12.0)
    }

    for angle in 0..5 {
      motion.set_held(round, true)
      motion.set_angle(round, angle)
      expect_tags_clear(Scene(round, motion))
    }
  }
}

test "in Istanbul, the foot of her folded leg is marked L, but only in a rehearsal" with test_tabs {
  set_time_limit(120s)
  var round = Round(Puzzle.deal(:istanbul, 5))
  expect round.puzzle.target.at(:left_knee) == :folded and round.rehearse()
  var motion = Motion(round)
  motion.advance(round, round.answer, 1.25)
  tags = Scene(round, motion).tags

  // She's almost still at this end of her turn, and is back there every five seconds.
  tab = open_game("/?city=istanbul&pose=5")
  wait(1400ms)
  expect tags.map(tag => letter_at(tab, tag.center)).join("") == "----"
  rehearse(tab, [])
  wait(5s)
  expect tags.map(tag => letter_at(tab, tag.center)).join("") == "LRLR"
}
