// Where everything on the stage is at one moment. The painters draw this and nothing else.
import math { tau }
import vectors { vec3 }
import ./camera { stand_offset }
import ./motion { Motion, ease }
import ./rules/geometry { Facing, Vector }
import ./rules/puzzle { Puzzle }
import ./rules/round { Round }
import ./rules/sight { widest_rock }
import ./rules/skeleton { Skeleton }

pub const her_spot = vec3(-stand_offset, 0.0, 0.0)
pub const stand_spot = vec3(stand_offset, 0.0, 0.0)

// The mannequin is fixed to the top of its stand by the base of its spine.
pub const stand_top = vec3(stand_offset, 100.0, 0.0)

const seconds_per_rock = 5.0

pub data Figure { body: Skeleton, at: Vector }

// `spot` is the middle of the trunk's floor.
pub data PlacedTrunk { size: Vector, spot: Vector, yaw: F64 }

pub data Scene { her: Figure, mannequin: Figure, trunk: PlacedTrunk, stand_yaw: F64, curtain: F64, focus: F64 }

pub fn rock_at(seconds: F64) -> F64 { widest_rock * (tau * seconds / seconds_per_rock).sin() }

pub fn Scene.new(round: Round, motion: Motion) -> Scene {
  puzzle = round.puzzle
  facing = puzzle.facing.turned(rock_at(motion.seconds))
  curtain = ease(motion.curtain, 0.0, 1.0)
  Scene {
    her: in_trunk(puzzle, facing, her_spot),
    mannequin: Figure {
      body: Skeleton(motion.posture, puzzle.mannequin_facing),
      at: stand_top,
    },
    trunk: PlacedTrunk { size: puzzle.trunk().size(), spot: her_spot, yaw: facing.yaw },
    stand_yaw: puzzle.mannequin_facing.yaw,
    curtain,
    focus: 2.0 * curtain - 1.0,
  }
}

pub fn in_trunk(puzzle: Puzzle, facing: Facing, spot: Vector) -> Figure {
  trunk = puzzle.trunk()
  floor_middle = vec3(trunk.center().x, trunk.low.y, trunk.center().z)
  at = spot - Facing { yaw: facing.yaw }.rotation().rotate(floor_middle)
  Figure { body: Skeleton.posed(puzzle.target, facing), at }
}
