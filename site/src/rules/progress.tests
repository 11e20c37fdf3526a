test "only the best result in each city counts" {
  var progress = Progress()
  progress.record(:paris, 2)
  progress.record(:paris, 1)
  progress.record(:prague, 3)
  expect progress.total() == 5
  expect progress.first_unplayed() == City.vienna
}

test "the tour only ends when no city has been skipped" {
  var progress = Progress()
  for city in City.all {
    if city != :cairo { progress.record(city, 1) }
  }

  expect progress.next_stop(:paris) == City.vienna
  expect progress.next_stop(:new_york) == City.cairo
  progress.record(:cairo, 1)
  expect progress.next_stop(:new_york) is none
}
