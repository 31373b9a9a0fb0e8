import shading { srgb }
import ./layout { land_height }

fn run_for(edit trip: World, seconds: Int) {
  for _ in 0..seconds * 4 { trip.step(0.25) }
}

test "the trip takes half an hour" {
  var trip = World(1)
  run_for(edit trip, 29 * 60)
  expect trip.land.courses.size < trip_courses
  run_for(edit trip, 2 * 60)
  expect trip.land.courses.size == trip_courses
}

test "the bus waits until the owner has walked to their seat" {
  var trip = World(1)
  expect trip.hem().x < trip.bus_at().x
  while trip.distance == 0.0 { trip.step(0.05) }
  expect (trip.hem().x - trip.bus_at().x).is_near(bus.seat, 0.001)
}

test "the thread follows the hand that holds it, and can't be grabbed from afar" {
  var trip = World(1)
  run_for(edit trip, 20)
  hand = trip.thread().point_at(0.3)
  trip.grab(hand - vec2(40, 0), 3)
  expect not trip.is_thread_held

  trip.grab(hand, 3)
  trip.pull(vec2(5, -9))
  expect (trip.thread().point_at(0.3) - hand - vec2(5, -9)).length() < 0.01
}

test "the thread comes back with a hand that has pulled further than it stretches" {
  var trip = World(1)
  hand = trip.thread().point_at(0.3)
  trip.grab(hand, 3)
  trip.pull(vec2(-60, 0))
  trip.pull(vec2(60, 0))
  expect (trip.thread().point_at(0.3) - hand).length() < 0.01
}

test "by any path, the thread is at the hand, or as near as it stretches" (path: List<(i8, i8)>) {
  var trip = World(1)
  start = trip.thread().point_at(0.3)
  trip.grab(start, 3)
  var hand = start
  for (x, y) in path {
    next = start + vec2(F32(x), F32(y))
    trip.pull(next - hand)
    hand = next
    out_of_reach = max((hand - start).length() - 20, 0)
    expect (trip.thread().point_at(0.3) - hand).length().is_near(out_of_reach, 0.01)
  }
}

test "a pluck lifts the hills for a while, and leaves the land as it would have been" {
  var plucked = World(1), quiet = World(1)
  run_for(edit plucked, 20)
  plucked.pluck()
  run_for(edit plucked, 1)
  expect plucked.ripples.lift_at(30, 35) > 2 and plucked.ripples.lift_at(30, 63) == 0

  run_for(edit plucked, 9)
  run_for(edit quiet, 30)
  expect plucked.ripples.lift_at(30, 35) == 0
  expect plucked.land == quiet.land
}

test "a hurried trip takes three minutes" {
  var trip = World(1)
  trip.toggle_hurry()
  run_for(edit trip, 170)
  expect trip.land.courses.size < trip_courses
  run_for(edit trip, 30)
  expect trip.land.courses.size == trip_courses
}

test "the owner reads all the way, and only notices when the gull tugs" {
  var trip = World(1)
  trip.toggle_hurry()
  while trip.stopped_for is none {
    trip.step(0.5)
    expect trip.pose().mood == :reading
  }

  run_for(edit trip, 8)
  expect trip.pose().mood == :reading and trip.twang.age < 1
  run_for(edit trip, 2)
  expect trip.pose().mood == :startled and not trip.is_over()
  run_for(edit trip, 20)
  expect trip.pose().mood == :delighted and trip.is_over()
}

test "the gull doesn't snatch the thread from someone who's holding it" {
  var trip = World(1)
  trip.grab(trip.thread().point_at(0.3), 1)
  trip.stopped_for = 0
  run_for(edit trip, 10)
  expect trip.is_thread_held
}

test "a step back in time, or one that isn't a number, unknits nothing" {
  var trip = World(1)
  run_for(edit trip, 20)
  before = copy trip
  trip.step(each(-0.5, F64.nan()))
  expect trip == before
}

test "a pause halts the boarding, the bus, the needles and the ending, until it's over" {
  var trip = World(1)
  trip.toggle_hurry()
  run_for(edit trip, each(2, 20, 198))
  trip.toggle_pause()
  before = copy trip
  run_for(edit trip, 300)
  expect trip.land == before.land and trip.distance == before.distance
  expect trip.hem() == before.hem() and trip.pose() == before.pose()
  expect trip.thread().land_end == before.thread().land_end
  expect trip.stopped_for == before.stopped_for

  trip.toggle_pause()
  run_for(edit trip, 220)
  expect trip.is_over()
  trip.toggle_pause()
  expect not trip.is_paused
}

test "in a pause a pluck ripples the hills, and Hurry sets the pace to ride on at" {
  var trip = World(1)
  trip.toggle_hurry()
  run_for(edit trip, 20)
  trip.toggle_pause()
  halted = trip.distance
  trip.toggle_hurry()
  trip.pluck()
  run_for(edit trip, 1)
  expect trip.ripples.lift_at(30, 35) > 2 and trip.distance == halted

  trip.toggle_pause()
  run_for(edit trip, 10)
  expect 29.0 < trip.distance - halted <= 32.0
}

type Move = wait(tenths: u8) | pause | hurry | grab(percent: u8) | pull(x: F32, y: F32) | pluck
type Moves = List<Move> where it.size <= 12

fn make(edit trip: World, move: Move) {
  match move {
    :wait(tenths) => trip.step(F64(tenths) / 10.0)
    :pause => trip.toggle_pause()
    :hurry => trip.toggle_hurry()
    :grab(percent) => trip.grab(trip.thread().point_at(F32(percent % 100) / 100), 3)
    :pull(x, y) => trip.pull(vec2(x, y))
    :pluck => trip.pluck()
  }
}

fn expect_joined(trip: World) {
  yarn = trip.land.yarn
  pieces = trip.thread().pieces(yarn.strand, trip.used_of_stitch())
  (first, last) = (pieces[0], pieces[pieces.size - 1])
  expect 0 < first.from.x - trip.edge() < 1 and 0 < first.from.y < land_height
  expect (last.to - trip.hem() - garment.loose_end(yarn)).length() < 0.001

  // The ends are pinned in place, which would leave a long piece if the rest were somewhere else.
  expect pieces.all(piece => (piece.to - piece.from).length() < 4.5)

  // The wool that's reaching the needles is that of the course after the one that's on them.
  arriving = (trip.distance + 1.0).to_int_clamped() / 6
  expect first.color == srgb(trip.design.stitches[arriving].color)
  expect 0 <= trip.used_of_stitch() <= 1
}

test "whatever is done, the strand runs from the land's edge to the sweater's next stitch" (
  seed: Seed,
  moves: Moves,
) {
  var trip = World(seed)
  expect_joined(trip)
  for move in moves {
    make(edit trip, move)
    expect_joined(trip)
  }
}

test "the strand stays joined from the bus stop to the curtain, however hard it's plucked" {
  var trip = World(each(1, 2)), steps = 0
  trip.toggle_hurry()
  while not trip.is_over() {
    steps += 1
    if steps % 9 == 0 {
      make(edit trip, :grab(u8(steps % 61)))
      trip.pull(shading.direction(F32(steps)) * 100)
    }

    if steps % 9 == 2 { trip.pluck() }
    trip.step(0.1)
    expect_joined(trip)
  }
}

test "the strand outlasts a pull that isn't a number, and a year of running" {
  var trip = World(1)
  run_for(edit trip, 20)
  make(edit trip, :grab(30))
  trip.pull(vec2(1, F32.nan()))
  expect_joined(trip)
  trip.step(366.0 * 24.0 * 3600.0)
  expect_joined(trip)
}

test "after a month on show, the thread still moves from one frame to the next" {
  var trip = World(1)
  trip.step(30.0 * 24.0 * 3600.0)
  before = trip.thread().point_at(0.3)
  trip.step(1.0 / 60.0)
  expect trip.thread().point_at(0.3) != before
}

test "a trip that's taken up is as it was left, with its owner seated and its strand joined" {
  set_time_limit(3m)
  var driven = World(4242)
  driven.toggle_hurry()
  for seconds in [6, 1, 100, 91, 30] {
    run_for(edit driven, seconds)
    trip = World.taken_up(4242, driven.progress() else panic("there's no course"))
    expect trip.land == driven.land and trip.used_of_stitch() == driven.used_of_stitch()
    expect trip.reader == driven.reader
    expect (trip.hem().x - trip.bus_at().x).is_near(bus.seat, 0.001)
    expect_joined(trip)
    expect trip.is_over() == driven.is_over() and trip.is_paused != trip.is_over()
    expect trip.pose().mood == (if trip.is_over() { :delighted } else { :reading })
    expect not trip.is_hurrying
  }

  expect driven.is_over()
}

test "a trip that was left in its last course still has to reach the sea" {
  trip = World.taken_up(1, Progress { courses: 5759.5 })
  expect trip.land.courses.size == 5760 and trip.stopped_for is none and trip.minutes_to_go() == 1
}

fn fingerprint(trip: World) -> u64 {
  stitches = trip.design.stitches.map(wool => course.knit(wool.color))
    + trip.land.courses.flat_map(line => line.stitches)
  var hash: u64 = 0
  for stitch in stitches {
    hash = hash *% 1_099_511_628_211 +% u64(Int(stitch.color) * 3 + Int(stitch.finish))
  }

  hash
}

// People share their seeds, so these numbers must never change.
test "a seed makes the sweater and the land that it always has" {
  set_time_limit(3m)
  fingerprints = [0, 7, 4242, 636_849, 999_999].map(seed => {
    var trip = World(seed)
    run_for(edit trip, 31 * 60)
    fingerprint(trip)
  })

  expect fingerprints == [
    15896992470731561191, 11747854751546876116, 5942391890651072741, 16576984938829093493,
    4157676269260314522,
  ]
}
