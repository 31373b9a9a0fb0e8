fn run_for(edit trip: World, seconds: Int) {
  for _ in 0..seconds * 4 { trip.step(0.25) }
}

test "the trip takes half an hour" {
  var trip = World(1)
  run_for(edit trip, 29 * 60)
  expect trip.land.courses.size < trip_courses
  run_for(edit trip, 2 * 60)
  expect trip.land.courses.size == trip_courses
}
