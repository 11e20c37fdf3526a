import ../rules/pose { Joint }
import ../rules/samples { every_puzzle }

// The slices that are filled in, from the first that's painted to the last.
fn painted_slices(body: Skeleton, costume: Costume) -> List<Slice> {
  layers_in_order(body, costume).filter_map(layer => match layer.shape {
    :flesh(slice) => some(slice)
    :head(bone) => some(Slice { bone, from: 1.0, to: 1.0 })
    else => none
  })
}

// A slice is traced as a capsule that tapers from one end to the other.
fn covers(slice: Slice, spot: Point) -> Bool {
  Slice { bone, from, to } = slice
  (start, end) = (flatten(bone.along(from)), flatten(bone.along(to)))
  span = end - start
  share = ((spot - start).dot(span) / max(span.length_squared(), 1e-9)).clamp(0.0, 1.0)
  (start.mix(end, share) - spot).length() <= bone.radius(from + (to - from) * share)
}

fn painted_at(slices: [Slice], point: Vector) -> Bone? {
  spot = flatten(point)
  slices.last_where(slice => covers(slice, spot))?.bone
}

fn is_painted_clear(body: Skeleton, slices: [Slice], joint: Joint) -> Bool {
  hinge = body.hinge(joint)
  at_joint = painted_at(slices, hinge.pivot()) else return false
  is_around = match joint.kind {
    :spine => at_joint.part is :belly | :chest | :shoulder
    :hip => at_joint.part is :belly | :pelvis
    :elbow | :knee => false
  }

  if at_joint != hinge.above and at_joint != hinge.below and not is_around { return false }

  // A hand and its forearm are one stiff piece in one color, so either may be on top.
  limb = hinge.pointer
  top = painted_at(slices, limb.along(0.7))
  top == limb or (limb.part == :hand and top == body.bone(:forearm, limb.side))
}

test "in every puzzle, the painter leaves each bent joint and its limb uncovered at two angles" {
  set_time_limit(5m)
  for puzzle in every_puzzle() {
    bent = Joint.all.filter(joint => puzzle.target.is_bent(joint))
    sightings = [-20.0, -10.0, 0.0, 10.0, 20.0].flat_map(rock => {
      body = Skeleton.posed(puzzle.target, puzzle.facing.turned(rock))
      slices = painted_slices(body, :contortionist)
      bent.filter(joint => is_painted_clear(body, slices, joint))
    })

    expect bent.filter(joint => sightings.count(seen => seen == joint) < 2) == []
  }
}
