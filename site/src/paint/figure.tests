import extra/space/shapes
import ../rules/pose { Joint }
import ../rules/puzzle { Puzzle }
import ../rules/sight { glances }
import ../rules/tour { City }

fn covers(slice: Slice, point: Vector) -> Bool {
  flat = [point, slice.bone.along(slice.from), slice.bone.along(slice.to)].map(
    it => Vector.of(flatten(it), 0.0)
  )
  gap = (shapes.closest_point_on_segment(flat[0], flat[1], flat[2]) - flat[0]).length()
  gap <= slice.bone.radius(slice.middle())
}

// The bone that's painted last over a point.
fn painted_at(body: Skeleton, point: Vector) -> Bone? {
  slices = layers_in_order(body, :contortionist).filter_map(layer => match layer.shape {
    :flesh(slice) => some(slice)
    :head(bone) => some(Slice { bone, from: 0.0, to: 1.0 })
    else => none
  })

  slices.last_where(slice => covers(slice, point))?.bone
}

test "the painter doesn't cover a bent limb that the rules took to be in view" {
  set_time_limit(120s)
  for city in City.all {
    for seed in 0..25 {
      puzzle = Puzzle.deal(city, seed)
      bodies = glances.map(rock => Skeleton.posed(puzzle.target, puzzle.facing.turned(rock)))
      for joint in Joint.all.filter(it => puzzle.target.is_bent(it)) {
        expect bodies.any(body => {
          limb = body.hinge(joint).pointer
          top = painted_at(body, limb.along(0.7))

          // A hand and its forearm are one stiff piece in one color, so either may be on top.
          top == limb or (limb.part == :hand and top == body.bone(:forearm, limb.side))
        })
      }
    }
  }
}
