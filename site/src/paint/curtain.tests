import test_tabs { TestColor }
import ../motion { Motion }
import ../playing { build, color, open_game }
import ../rules/round { Round }
import ../rules/samples { every_puzzle }
import ../rules/sight { as_seen }
import ../scene { Scene }

// The part of the stage that she keeps to, in centimeters from the middle of the floor.
const left_edge = -192.0
const right_edge = 0.0
const bottom_edge = -18.0
const top_edge = 172.0

test "in every puzzle, she keeps to the part of the stage that the curtain hides" {
  set_time_limit(5m)
  for puzzle in every_puzzle() {
    var round = Round(puzzle)
    var motion = Motion(round)
    round.start_building()
    for _ in 0..8 {
      motion.advance(round, round.answer, 0.625)
      Scene { her, curtain, .. } = Scene(round, motion)
      expect curtain == 1.0
      for bone in her.body.bones {
        (center, radius) = (as_seen(her.at + bone.end()), bone.part.end_radius)
        expect left_edge + radius < center.x < right_edge - radius
        expect bottom_edge + radius < center.y < top_edge - radius
      }
    }
  }
}

fn is_velvet(it: TestColor) -> Bool { it.r > 4 * it.g and it.r > 2 * it.b }

test "the curtain is painted to the corners of that part" with test_tabs {
  tab = open_game()
  corners = [left_edge, right_edge].flat_map(x => [(x, bottom_edge), (x, top_edge)])
  expect not corners.any(((x, y)) => is_velvet(color(tab, x, y)))
  build(tab, [])
  expect corners.all(((x, y)) => is_velvet(color(tab, x, y)))
}
