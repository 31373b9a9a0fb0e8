fn run_for(edit trip: World, seconds: Int) {
  for _ in 0..seconds * 4 { trip.step(0.25) }
}

test "the trip takes half an hour" {
  var trip = World(1)
  run_for(edit trip, 29 * 60)
  expect trip.land.courses.size < trip_courses
  run_for(edit trip, 2 * 60)
  expect trip.land.courses.size == trip_courses
}

test "the bus waits until the owner has walked to their seat" {
  var trip = World(1)
  expect trip.hem().x < trip.bus_at().x
  while trip.distance == 0.0 { trip.step(0.05) }
  expect (trip.hem().x - trip.bus_at().x).is_near(bus.seat, 0.001)
}

test "the thread follows the hand that holds it, and can't be grabbed from afar" {
  var trip = World(1)
  run_for(edit trip, 20)
  hand = trip.thread().point_at(0.3)
  trip.grab(hand - vec2(40, 0), 3)
  expect not trip.is_thread_held

  trip.grab(hand, 3)
  trip.pull(vec2(5, -9))
  expect (trip.thread().point_at(0.3) - hand - vec2(5, -9)).length() < 0.01
}

test "a pluck lifts the hills for a while, and leaves the land as it would have been" {
  var plucked = World(1), quiet = World(1)
  run_for(edit plucked, 20)
  plucked.pluck()
  run_for(edit plucked, 1)
  expect plucked.ripples.lift_at(30, 35) > 2 and plucked.ripples.lift_at(30, 63) == 0

  run_for(edit plucked, 9)
  run_for(edit quiet, 30)
  expect plucked.ripples.lift_at(30, 35) == 0
  expect plucked.land == quiet.land
}

test "a hurried trip takes three minutes" {
  var trip = World(1)
  trip.is_hurrying = true
  run_for(edit trip, 170)
  expect trip.land.courses.size < trip_courses
  run_for(edit trip, 30)
  expect trip.land.courses.size == trip_courses
}

test "the owner reads all the way, and only notices when the gull tugs" {
  var trip = World(1)
  trip.is_hurrying = true
  while trip.stopped_for is none {
    trip.step(0.5)
    expect trip.pose().mood == :reading
  }

  run_for(edit trip, 8)
  expect trip.pose().mood == :reading and trip.twang.age < 1
  run_for(edit trip, 2)
  expect trip.pose().mood == :startled and not trip.is_over()
  run_for(edit trip, 20)
  expect trip.pose().mood == :delighted and trip.is_over()
}

test "the gull doesn't snatch the thread from someone who's holding it" {
  var trip = World(1)
  trip.grab(trip.thread().point_at(0.3), 1)
  trip.stopped_for = 0
  run_for(edit trip, 10)
  expect trip.is_thread_held
}

test "a step back in time, or one that isn't a number, unknits nothing" {
  var trip = World(1)
  run_for(edit trip, 20)
  before = copy trip
  trip.step(each(-0.5, F64.nan()))
  expect trip == before
}
