import ./pose { every_pose }

test "a city's list is the last ten different poses in the log of its rehearsals" (
  steps: List<(Bool, u8)>,
) {
  pool = every_pose()[..14]

  // The log begins with enough to fill a list.
  log = List.filled_by(10, index => (City.paris, pool[index])) + steps.map(((is_paris, index)) => {
    (if is_paris { City.paris } else { City.vienna }, pool[index % 14])
  })

  var rehearsed = Rehearsed()
  for (city, pose) in log { rehearsed.record(city, pose) }
  for city in City.all {
    var latest = List<Pose>()
    for (place, pose) in reverse log {
      if place == city and latest.size < 10 and not latest.has(pose) { latest.push(pose) }
    }

    expect rehearsed.poses(city) == latest.map(pose => pose.bends)
  }
}

test "a save with more than ten poses for a city isn't read" {
  count = each(10, 11)
  poses = every_pose()[..count].map(pose => json.encode(pose.bends.map(bend => bend.name)))
  read = json.try_decode<Rehearsed>(`{"poses_by_city":{"paris":[` + poses.join(",") + `]}}`)
  expect (read is none) == (count == 11)
}
