import test_tabs { BrowserTab }
import ../motion { Motion }
import ../playing { camera_of, color_at, open_game, pixel, right_answer, submit }
import ../rules/geometry { Facing }
import ../rules/pose { Joint, Side, every_pose }
import ../rules/puzzle { Puzzle }
import ../rules/round { Round }
import ../rules/samples { every_puzzle, tapped }
import ../rules/tour { City }
import ../scene { Scene }

// A slice is traced as a capsule that tapers from one end to the other.
fn covers(slice: Slice, spot: Point, margin: F64 = 0.0) -> Bool {
  Slice { bone, from, to } = slice
  (start, end) = (flatten(bone.along(from)), flatten(bone.along(to)))
  span = end - start
  share = ((spot - start).dot(span) / max(span.length_squared(), 1e-9)).clamp(0.0, 1.0)
  (start.mix(end, share) - spot).length() <= bone.radius(from + (to - from) * share) + margin
}

fn head_covers(bone: Bone, spot: Point) -> Bool {
  bun_center = bone.end() + bone.turn.rotate(head.bun.toward) * bone.part.end_radius
  balls = [(bone.end(), bone.part.end_radius), (bun_center, head.bun.radius)]
  balls.any(((center, radius)) => (flatten(center) - spot).length() <= radius + outline_width)
}

// The bone whose flesh, outline, stud or hair is the last thing to be painted over a point.
fn painted_at(body: Skeleton, layers: [Layer], point: Vector) -> Bone? {
  spot = flatten(point)
  for layer in reverse layers {
    match layer.shape {
      :flesh(slice) if covers(slice, spot) => return slice.bone
      :outline(slice) if covers(slice, spot, margin: outline_width) => return slice.bone
      :head(bone) if head_covers(bone, spot) => return bone
      :sequin(stud) if (flatten(stud) - spot).length() <= sequin_radius => {
        spine = body.bones.filter(bone => bone.side == :middle)
        return spine.min_by(bone => (bone.along(0.5) - stud).length())
      }
      else => continue
    }
  }

  none
}

fn is_painted_clear(body: Skeleton, layers: [Layer], joint: Joint) -> Bool {
  hinge = body.hinge(joint)
  at_joint = painted_at(body, layers, hinge.pivot()) else return false
  is_around = match joint.kind {
    :spine => at_joint.part is :belly | :chest | :shoulder
    :hip => at_joint.part is :belly | :pelvis
    :elbow | :knee => false
  }

  if at_joint != hinge.above and at_joint != hinge.below and not is_around { return false }

  // A hand and its forearm are one stiff piece in one color, so either may be on top.
  limb = hinge.pointer
  top = painted_at(body, layers, limb.along(0.7))
  top == limb or (limb.part == :hand and top == body.bone(:forearm, limb.side))
}

test "in every puzzle, the painter leaves each bent joint and its limb uncovered at two angles" {
  set_time_limit(5m)
  for puzzle in every_puzzle() {
    bent = Joint.all.filter(joint => puzzle.target.is_bent(joint))
    sightings = [-20.0, -10.0, 0.0, 10.0, 20.0].flat_map(degrees => {
      body = Skeleton.posed(puzzle.target, puzzle.facing.turned(degrees))
      layers = layers_in_order(body, :contortionist)
      bent.filter(joint => is_painted_clear(body, layers, joint))
    })

    expect bent.filter(joint => sightings.count(seen => seen == joint) < 2) == []
  }
}

// The slices that are filled in, from the first that's painted to the last.
fn painted_slices(body: Skeleton, costume: Costume) -> List<Slice> {
  layers_in_order(body, costume).filter_map(layer => match layer.shape {
    :flesh(slice) => some(slice)
    :head(bone) => some(Slice { bone, from: 1.0, to: 1.0 })
    else => none
  })
}

// The head is painted as a ball, so it has no length.
table length_of(part: Part) -> F64 {
  :belly or :waist => 12.0
  :ribs            => 11.0
  :chest           => 10.0
  :neck            => 21.0
  :head            => 0.0
  :shoulder        => 16.0
  :upper_arm       => 26.401
  :forearm         => 23.761
  :hand            => 7.920
  :pelvis          => 10.296
  :thigh           => 39.0
  :shin            => 37.0
  :foot            => 13.892
}

// Measures across the canvas, and puts back the depth that a flat picture leaves out.
fn painted_length(slice: Slice) -> F64 {
  (start, end) = (slice.bone.along(slice.from), slice.bone.along(slice.to))
  depth = (end - start).dot(vec3(0.0, 0.224951, 0.974370))
  Vector.of(flatten(end) - flatten(start), depth).length()
}

// The parts whose slices leave a gap between one joint and the next, or add up to the wrong length.
fn misdrawn(body: Skeleton, costume: Costume) -> List<Part> {
  slices = painted_slices(body, costume)
  wrong = body.bones.filter(bone => {
    own = slices.filter(slice => slice.bone == bone).sorted_by(slice => slice.from)
    is_unbroken = [0.0] + own.map(slice => slice.to) == own.map(slice => slice.from) + [1.0]
    is_whole = if bone.part == :head { own.size == 1 } else { is_unbroken }
    not is_whole or not own.sum(painted_length).is_near(length_of(bone.part), 0.001)
  })

  wrong.map(bone => bone.part)
}

test "every pose is painted with whole limbs of the right lengths" {
  set_time_limit(5m)
  for index, pose in every_pose() {
    body = Skeleton.posed(pose, Facing { yaw: F64(index) * 7.0, tilt: F64(index) * 11.0 })
    for costume in Costume.all { expect misdrawn(body, costume) == [] }
  }
}

test "painted limbs keep their lengths while they rock, swing and turn into line" (
  city: City,
  seed: u8,
  taps: List<Joint>,
) {
  set_time_limit(120s)
  var round = Round(Puzzle.deal(city, seed))
  var motion = Motion(round)
  round.start_building()
  round.set_answer(tapped(taps))
  for frame in 0..24 {
    if frame == 8 {
      round.close_lid()
      motion.begin_reveal(round)
    }

    motion.advance(round, round.answer, if frame < 8 { 0.02 } else { 0.3 })
    staged = Scene(round, motion)
    expect misdrawn(staged.her.body, :contortionist) == []
    expect misdrawn(staged.mannequin.body, :mannequin) == []
  }
}

// Follows a straight run of bones across the canvas's pixels, as far as the dark outline, and
// returns how long the run must be to look like that. The run's first quarter may be covered.
fn measure(tab: BrowserTab, figure: Figure, side: Side, first: Part, last: Part) -> F64 {
  camera = camera_of(tab, focus: 0.0)
  start = as_seen(figure.at + figure.body.bone(first, side).start)
  span = as_seen(figure.at + figure.body.bone(last, side).end()) - start
  drawn = span.xy().length()

  var distance = drawn * 0.25
  while distance < drawn + 12.0 {
    spot = start + span * (distance / drawn)
    if color_at(tab, pixel(camera, spot.x, spot.y)).g < 50 { break }
    distance += if distance < drawn - 4.0 { 2.0 } else { 0.25 }
  }

  (distance - last.end_radius) * span.length() / drawn
}

test "on the canvas, both figures' arms and legs are as long as they should be" with test_tabs {
  set_time_limit(120s)
  tab = open_game()
  tab.resize(1600, 1000)
  submit(tab, right_answer + ["Left knee: Half bent"])

  // This is the scene that the page has come to rest on, which says where each limb begins.
  var round = Round(Puzzle.deal(:paris, 4))
  var motion = Motion(round)
  round.start_building()
  round.set_answer(round.puzzle.target.bent(:left_knee, :half))
  round.close_lid()
  motion.begin_reveal(round)
  motion.advance(round, round.answer, 6.0)
  staged = Scene(round, motion)

  runs: List<(Side, Part, Part, F64)> = [
    (:left, :upper_arm, :upper_arm, 26.4), (:right, :forearm, :hand, 31.7),
    (:right, :thigh, :shin, 76.0), (:left, :foot, :foot, 13.9),
  ]
  for figure in [staged.her, staged.mannequin] {
    for (side, first, last, length) in runs {
      expect (measure(tab, figure, side, first, last) - length).abs() < 1.0
    }
  }
}
