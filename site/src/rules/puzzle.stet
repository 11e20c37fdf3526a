// Chooses the pose that she shows.
import random
import ./geometry { Facing }
import ./packing { Trunk, can_travel, is_tangled, trunk_for }
import ./pose { Joint, Pose, every_pose }
import ./sight { Angle, angle_degrees, is_clear, shows_while_rocking }
import ./tour { City }

pub type Puzzle {
  pub readonly city: City,
  pub readonly target: Pose,
  pub readonly facing: Facing,
  pub readonly mannequin_facing: Facing,
}
  // Each bent joint can be seen during her demonstration.
  claim every joint: Joint {
    if @target.is_bent(joint) { shows_while_rocking(@target, @facing, joint) }
  }
  // Left and right always matter, and so the mannequin never starts out right.
  claim @target.reflected() != @target
  claim @target.bend_count() == @city.bends and @target.is_bent(:spine)
  // In every city, she could really take the pose, and its trunk isn't too big.
  claim not is_tangled(@target)
  claim can_travel(trunk_for(@target, @facing.tilt))

// Returns none if the pose would be unfair or impossible, or doesn't suit the city.
// With `is_flipped`, both figures are turned to the other side of the house.
pub fn Puzzle.of(city: City, target: Pose, is_flipped: Bool = false) -> Puzzle? {
  claim if result is some(puzzle) { puzzle.city == city and puzzle.target == target }

  sign = if is_flipped { -1.0 } else { 1.0 }
  facing = Facing { yaw: city.yaw * sign, tilt: city.tilt }

  // Her spine is always one of the bends, or it wouldn't be much of an act.
  if not target.is_bent(:spine) { return none }
  if target.bend_count() != city.bends or target.reflected() == target { return none }
  if not can_travel(trunk_for(target, city.tilt)) or is_tangled(target) { return none }
  if Joint.all.any(
    joint => target.is_bent(joint) and not shows_while_rocking(target, facing, joint)
  ) {
    return none
  }

  Puzzle { city, target, facing, mannequin_facing: Facing { yaw: city.mannequin_yaw * sign } }
}

pub fn Puzzle.deal(city: City, seed: Int) -> Puzzle {
  claim result.city == city

  var rng = random.new(seed)
  is_flipped = rng.chance(0.5)

  // A link holds a seed, so changing this list changes what old links show.
  var poses = every_pose().filter(pose => pose.is_bent(:spine))
  rng.shuffle(edit poses)
  for pose in poses {
    if Puzzle.of(city, pose, is_flipped) is some(puzzle) { return puzzle }
  }

  panic("a test shows that every city has fair poses")
}

pub fn Puzzle.trunk(self) -> Trunk { trunk_for(@target, @facing.tilt) }

// The angle that shows the most bent joints. Of equals, it's the nearest to the middle of her turn.
pub fn Puzzle.clearest_angle(self) -> Angle {
  claim every angle in 0..5 { @bends_shown_at(angle) <= @bends_shown_at(result) }

  // She never starts with a bend hidden if another angle would have shown them all.
  claim every angle in 0..5 { @hides_a_bend_at(angle) or not @hides_a_bend_at(result) }

  from_middle_outward: List<Angle> = [1, 3, 0, 4]
  var best: Angle = 2
  for angle in from_middle_outward {
    if @bends_shown_at(angle) > @bends_shown_at(best) { best = angle }
  }

  best
}

// Holding her still never puts a bent joint out of reach: the player can turn her to where it
// shows.
pub proof fn shows_at_some_angle(puzzle: Puzzle, joint: Joint) {
  require puzzle.target.is_bent(joint)
  claim any angle: Angle {
    is_clear(puzzle.target, puzzle.facing.turned(angle_degrees[angle]), joint)
  }
}

pub fn Puzzle.hides_a_bend_at(self, angle: Angle) -> Bool {
  // README.md's angles are written out here, as they are for where she's drawn.
  spec held = @facing.turned([-20.0, -10.0, 0.0, 10.0, 20.0][angle])
  claim result == any joint: Joint {
    @target.is_bent(joint) and not is_clear(@target, held, joint)
  }

  @bends_shown_at(angle) < @target.bend_count()
}

fn Puzzle.bends_shown_at(self, angle: Angle) -> Int {
  facing = @facing.turned(angle_degrees[angle])
  Joint.all.count(joint => @target.is_bent(joint) and is_clear(@target, facing, joint))
}
