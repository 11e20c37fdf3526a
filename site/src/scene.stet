// Where everything on the stage is at one moment. The painters draw this and nothing else.
import vectors { vec3 }
import ./camera { stand_offset }
import ./grip
import ./motion { Motion, ease }
import ./fitting
import ./rules/coaching { Hint, hint_for }
import ./rules/geometry { Facing, Point, Vector }
import ./rules/pose { Joint, Pose }
import ./rules/puzzle { Puzzle }
import ./rules/round { Round }
import ./rules/sight { angle_degrees }
import ./rules/skeleton { Bone, Skeleton }
import ./rules/verdict { Mistake }
import ./tags { Tag }

pub const her_spot = vec3(-stand_offset, 0.0, 0.0)
const stand_spot = vec3(stand_offset, 0.0, 0.0)

// The mannequin is fixed to the top of this by the base of its spine.
pub const stand_pole = vec3(0.0, 100.0, 0.0)

pub data Figure { body: Skeleton, at: Vector }

pub data PlacedTrunk {
  size: Vector,
  spot: Vector,  // The middle of its floor.
  yaw: F64,
  destination: Text,
  lid_gap: F64? = none,     // How far the lid hangs above the trunk, if it's in sight.
  front_raised: F64 = 0.0,  // The walls that face the audience are off at 0, and on at 1.
}

pub data Stand { spot: Vector, yaw: F64 }

// `bones` are those that the joint moves, where they should have been.
pub data Correction { mistake: Mistake, bones: List<Bone> }

// `stops` are the places that the active joint's limb can be pulled to.
pub data Handles { active: Joint?, caption: Text, stops: List<Point> }

pub data Scene {
  her: Figure,
  mannequin: Figure,
  trunk: PlacedTrunk,
  stand: Stand,
  curtain: F64,
  focus: F64,
  handles: Handles? = none,
  tags: List<Tag> = [],
  hint: Hint? = none,
  corrections: List<Correction> = [],
  has_mirror: Bool = false,
  confetti_seconds: F64 = 0.0,
}

pub fn Scene.new(round: Round, motion: Motion) -> Scene {
  // While she's held, time has no say in where she, her trunk or her tags are.
  claim if round.phase != :revealed and motion.is_held {
    held = round.puzzle.facing.turned(angle_degrees[motion.angle])
    identical(result.her, in_trunk(round.puzzle, held))
      and identical(result.trunk.yaw, held.yaw)
      and identical(result.trunk.spot, her_spot)
      and identical(result.tags, motion.ties.map(tie => tie.tag_on(result.her)))
  }

  if round.phase == :revealed { return fitting.stage(round, motion) }

  puzzle = round.puzzle
  hers = puzzle.facing.turned(motion.her_turn())
  its = puzzle.mannequin_facing.turned(motion.turn)
  var staged = Scene.side_by_side(puzzle, motion, hers, its)
  if round.is_rehearsal { staged.focus = 0.0 }
  staged.tags = motion.ties.map(tie => tie.tag_on(staged.her))
  staged.hint = hint_for(round)
  staged
}

// `active` is the joint that's held or pointed at, and `shown` is the pose as it has been dragged.
pub fn handles_for(round: Round, motion: Motion, shown: Pose, active: Joint?) -> Handles? {
  if round.phase != :building { return none }
  joint = active else return Handles { active, caption: "Tap a joint, or drag a limb", stops: [] }
  stops = grip.stops(shown, round.puzzle.mannequin_facing.turned(motion.turn), joint)
  Handles { active, caption: shown.describe(joint), stops }
}

// She's in her trunk, facing as `hers` says, and the mannequin is on its stand, facing as `its`
// does.
pub fn Scene.side_by_side(puzzle: Puzzle, motion: Motion, hers: Facing, its: Facing) -> Scene {
  curtain = ease(motion.curtain, 0.0, 1.0)
  Scene {
    her: in_trunk(puzzle, hers),
    mannequin: Figure { body: Skeleton(motion.posture, its), at: stand_spot + stand_pole },
    trunk: PlacedTrunk {
      size: puzzle.trunk().size(),
      spot: her_spot,
      yaw: hers.yaw,
      destination: puzzle.city.label,
    },
    stand: Stand { spot: stand_spot, yaw: its.yaw },
    curtain,
    focus: 2.0 * curtain - 1.0,
  }
}

pub fn in_trunk(puzzle: Puzzle, facing: Facing) -> Figure {
  trunk = puzzle.trunk()
  floor_middle = vec3(trunk.center().x, trunk.low.y, trunk.center().z)
  at = her_spot - Facing { yaw: facing.yaw }.rotation().rotate(floor_middle)
  Figure { body: Skeleton.posed(puzzle.target, facing), at }
}
