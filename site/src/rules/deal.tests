import ./pose { Joint }

fn in_words(puzzle: Puzzle) -> Text {
  bends = Joint.all.map(joint => puzzle.target.at(joint).name).join(" ").replace("straight", "-")
  "{bends}, {puzzle.facing.yaw} {puzzle.facing.tilt} {puzzle.mannequin_facing.yaw}"
}

// These were written down before there were rehearsals.
const old_links: List<(City, Int, Text)> = [
  (:paris, 0, "forward - to_head out - - -, 35 0 -55"),
  (:vienna, 999999, "left - forward - - - half, -40 0 -130"),
  (:prague, 0, "forward forward to_hip out - - -, 35 0 -145"),
  (:venice, 999999, "back to_head to_hip - - folded -, -145 0 35"),
  (:istanbul, 0, "left to_head forward - back half half, 140 0 50"),
  (:cairo, 999999, "forward - to_head out - half -, -45 -90 45"),
  (:kyoto, 0, "right forward - forward - - half, 145 180 55"),
  (:new_york, 999999, "forward to_head forward back forward half half, -150 180 -60"),
]

test "an old link keeps its pose and facings, whether or not it opens as a rehearsal" {
  for (city, seed, shown) in old_links {
    var rehearsed = Rehearsed()
    for is_rehearsal in [false, true] {
      round = Deal.linked(city, seed, rehearsed).round
      expect in_words(round.puzzle) == shown and round.is_rehearsal == is_rehearsal
      rehearsed.record(city, round.puzzle.target)
    }
  }
}

test "a pose counts as rehearsed whichever way she faced, and only in its own city" {
  (first, flipped) = (Puzzle.deal(:paris, 4), Puzzle.deal(:paris, 49))
  expect first.target == flipped.target and first.facing != flipped.facing

  var rehearsed = Rehearsed()
  rehearsed.record(:vienna, first.target)
  expect not Deal.linked(:paris, 49, rehearsed).round.is_rehearsal
  rehearsed.record(:paris, first.target)
  expect Deal.linked(:paris, 49, rehearsed).round.is_rehearsal
  expect Deal.fresh(:paris, 49, rehearsed, LastClosed()).seed == 50
}

test "a fresh deal gets past ten rehearsed poses that come up one after another" {
  set_time_limit(120s)
  city = each(City.all)
  var rehearsed = Rehearsed(), dealt = List<Pose>()
  for _ in 0..=10 {
    round = Deal.fresh(city, 999_995, rehearsed, LastClosed()).round
    expect round.phase == :studying and not dealt.has(round.puzzle.target)
    dealt.push(round.puzzle.target)
    rehearsed.record(city, round.puzzle.target)
  }
}

test "the last closed pose is passed over as well as ten rehearsed ones" {
  set_time_limit(120s)
  var rehearsed = Rehearsed(), closed = LastClosed()
  for _ in 0..10 {
    rehearsed.record(:new_york, Deal.fresh(:new_york, 0, rehearsed, closed).round.puzzle.target)
  }

  shown = Deal.fresh(:new_york, 0, rehearsed, closed).round.puzzle.target
  closed.record(:new_york, shown)
  next = Deal.fresh(:new_york, 0, rehearsed, closed).round.puzzle.target
  expect next != shown and not rehearsed.has(:new_york, next)
}
