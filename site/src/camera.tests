import ./land { trip_courses }
import ./layout { course_width }

fn run_for(edit trip: World, edit eye: Camera, seconds: Int) {
  for _ in 0..seconds * 2 {
    trip.step(0.5)
    eye.step(trip, 2, 0.5)
  }
}

fn can_see(eye: Camera, place: Vec2) -> Bool {
  point = (place - eye.seen().top_left) / eye.seen().size
  0 < point.x < 1 and 0 < point.y < 1
}

test "a view that's dragged back stays with the land, until it's sent back to the bus" {
  var trip = World(1), eye = Camera()
  run_for(edit trip, edit eye, 60)
  eye.move(vec2(0.5, 0), 1, vec2(0.5, 0.5))
  left = eye.seen().top_left.x
  run_for(edit trip, edit eye, 10)
  expect eye.seen().top_left.x.is_near(left, 0.01)
  expect eye.has_strayed() and not can_see(eye, trip.hem())

  eye.return_to_bus()
  run_for(edit trip, edit eye, 2)
  expect can_see(eye, trip.hem()) and not eye.has_strayed()
}

test "zooming in keeps the same place under the pointer" {
  var trip = World(1), eye = Camera()
  run_for(edit trip, edit eye, 20)
  point = vec2(0.8, 0.7)
  before = eye.place_at(point)
  eye.move(Vec2.zero(), 2, point)
  expect eye.seen().size.y == 40 and (eye.place_at(point) - before).length() < 0.01
}

test "pulled back, both ends of every strip are in view, and a tap visits that place" {
  var trip = World(1), eye = Camera()
  trip.toggle_hurry()
  eye.is_pulled_back = true
  run_for(edit trip, edit eye, 80)
  for strip in 0..Shape.wide.strip_count {
    corner = vec2(F32(strip) * Shape.wide.strip_width(), 0) + eye.laid_out.shift(strip)
    expect can_see(eye, corner)
      and can_see(eye, corner + vec2(Shape.wide.strip_width(), land_height))
  }

  eye.visit(vec2(0.5, 0.26))
  run_for(edit trip, edit eye, 4)
  expect eye.seen().size.y == 80 and can_see(eye, vec2(1.5 * Shape.wide.strip_width(), 40))
}

test "zooming straight back in stays by the bus, even from the paper above the land" {
  var trip = World(1), eye = Camera()
  trip.toggle_hurry()
  run_for(edit trip, edit eye, 50)
  eye.is_pulled_back = true
  eye.step(trip, 0.5, 0.2)
  eye.move(Vec2.zero(), 1.35, vec2(0.5, 0.3))
  run_for(edit trip, edit eye, 1)
  expect (center_of(eye.seen()).x - trip.edge()).abs() < 60
}

test "zooming out firmly pulls back to the blanket, and a nudge doesn't" {
  var eye = Camera()
  eye.move(Vec2.zero(), 0.8, Vec2.zero())
  expect not eye.is_pulled_back
  for _ in 0..2 { eye.move(Vec2.zero(), 0.8, Vec2.zero()) }
  expect eye.is_pulled_back
}

type Tremor = Int where -3 <= it <= 3

test "trembling fingers never leave the blanket, and a firm zoom always does" (
  tremors: List<Tremor>,
) {
  trip = World(1)
  var eye = Camera(), apart: F32 = 60
  eye.is_pulled_back = true
  eye.step(trip, 2, 0.1)
  for tremor in tremors {
    eye.move(Vec2.zero(), F32(60 + tremor) / apart, vec2(0.5, 0.5))
    apart = F32(60 + tremor)
    eye.step(trip, 2, 0.1)
    expect eye.is_pulled_back
  }

  // This is one notch of a mouse's wheel.
  eye.move(Vec2.zero(), 1.35, vec2(0.5, 0.5))
  expect not eye.is_pulled_back
}

test "a phone shows the whole bus, and as much land again" {
  var trip = World(1), eye = Camera()
  run_for(edit trip, edit eye, 20)
  eye.step(trip, 0.5, 0)
  expect can_see(eye, trip.bus_at() + vec2(41, 0)) and can_see(eye, vec2(trip.edge() - 55, 0))
}

test "in a window of any usual shape, the blanket covers over a third of the picture" {
  trip = World(1)
  var too_small = List<Int>()
  for percent in 35..=300 by 5 {
    var eye = Camera()
    eye.is_pulled_back = true
    eye.step(trip, F32(percent) / 100, fold_seconds)
    land_area = F32(trip_courses) * course_width * land_height
    if land_area < eye.seen().size.x * eye.seen().size.y / 3 { too_small.push(percent) }
  }

  expect too_small == []
}

// Where a place on the ribbon is now, if it moves with the strip that has `x`.
fn moved(eye: Camera, place: Vec2, x: F32) -> Vec2 {
  place + eye.laid_out.shift(eye.laid_out.strip_at(x))
}

test "in a window of any shape, every course is in view in reading order, and a tap finds it" {
  aspect = F32(each(2, 30, 59, 79, 80, 100, 250, 5000)) / 100
  var trip = World(1), eye = Camera(), last = vec2(0, -1e6)
  trip.toggle_hurry()
  run_for(edit trip, edit eye, each(20, 110, 200))
  eye.is_pulled_back = true
  eye.step(trip, aspect, fold_seconds)
  for x in 0..trip_courses {
    along = (F32(x) + 0.5) * course_width
    top = moved(eye, vec2(along, 0), along)
    expect can_see(eye, top) and can_see(eye, top + vec2(0, land_height))
    expect (top - last - vec2(course_width, 0)).length() < 0.01 or top.y >= last.y + land_height
    expect eye.laid_out.along_ribbon(top + vec2(0, 40)).is_near(along, course_width)
    last = top
  }

  (stop_sign, bumper) = (vec2(-30, 40), trip.bus_at() + vec2(42, 0))
  expect can_see(eye, moved(eye, stop_sign, 0)) and can_see(eye, moved(eye, bumper, trip.edge()))
}

test "a phone that's turned at any stage of the fold shows what it would have, if held that way all along" {
  (from, to) = each((F32(0.59), F32(2.6)), (F32(2.6), F32(0.59)))
  var trip = World(1), turned = Camera(), steady = Camera()
  trip.toggle_hurry()
  run_for(edit trip, edit turned, 110)
  for is_pulled_back in [true, false] {
    (turned.is_pulled_back, steady.is_pulled_back) = (is_pulled_back, is_pulled_back)
    for _ in 0..14 {
      turned.step(trip, from, 0.25)
      turned.step(trip, to, 0)
      steady.step(trip, to, 0.25)
      expect turned.laid_out == steady.laid_out and turned.seen() == steady.seen()
    }
  }
}

test "a close view of the land stays on its place as the phone is turned, and turned back" {
  var trip = World(1), eye = Camera()
  run_for(edit trip, edit eye, 200)
  eye.move(vec2(1, 0), 4, vec2(0.5, 0.7))
  place = center_of(eye.seen())
  for aspect in [F32(0.59), 2] {
    eye.step(trip, aspect, 0.1)
    expect (center_of(eye.seen()) - place).length() < 0.01
  }
}

test "a view that opens on the blanket is at once the one that pulling back ends in" {
  (trip, aspect) = (World(1), F32(each(50, 200)) / 100)
  var opened = Camera.on_blanket(), pulled = Camera()
  opened.step(trip, aspect, 0)
  pulled.is_pulled_back = true
  for _ in 0..4 { pulled.step(trip, aspect, 1) }
  expect opened == pulled
}
