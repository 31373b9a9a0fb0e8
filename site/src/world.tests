fn run_for(edit trip: World, seconds: Int) {
  for _ in 0..seconds * 4 { trip.step(0.25) }
}

test "the trip takes half an hour" {
  var trip = World(1)
  run_for(edit trip, 29 * 60)
  expect trip.land.courses.size < trip_courses
  run_for(edit trip, 2 * 60)
  expect trip.land.courses.size == trip_courses
}

test "the bus waits until the owner has walked to their seat" {
  var trip = World(1)
  expect trip.hem().x < trip.bus_at().x
  while trip.distance == 0.0 { trip.step(0.05) }
  expect (trip.hem().x - trip.bus_at().x).is_near(bus.seat, 0.001)
}
