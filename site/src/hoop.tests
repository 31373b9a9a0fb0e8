import test_tabs
import ./layout { land_height }
import ./looking { is_paper }
import ./outlines { Rectangle, around_bus, is_under_hoop, outer_radius }
import ./shadowing { Shadowed }

// The first and the last pixel of a line that are covered, looking at every other one.
fn span(length: Int, is_covered: fn(Int) -> Bool) -> (Int, Int) {
  line = List.filled_by(length / 2, k => k * 2)
  first = line.first_where(at => is_covered(at)) else panic("there's only paper")
  (first, line.last_where(at => is_covered(at)) else first)
}

test "an upright phone has a hoop over 240 pixels across, above land that's over 250 high"
    with test_tabs {
  set_time_limit(5m)
  var page = Shadowed(7)
  page.resize(390, 800)
  page.ride(60)
  (land_top, land_bottom) = span(page.size.y.to_int_clamped(), y => not is_paper(page.tab, 4, y))
  expect land_bottom - land_top >= 250

  (left, right) = span(390, x => not is_paper(page.tab, x, land_top / 2))
  expect right - left >= 240 and 0 < left and right < 386
  (top, bottom) = span(land_top, y => not is_paper(page.tab, 180, y))
  expect bottom - top >= 240 and 0 < top and bottom < land_top - 2
}

fn expect_on_bare_paper(hoop: Hoop, trip: World, eye: Camera) {
  from_corner = hoop.center - eye.seen().top_left
  for to_sides in [from_corner, eye.seen().size - from_corner] {
    expect min(to_sides.x, to_sides.y) >= outer_radius(hoop)
  }

  expect not is_under_hoop(around_bus(trip), hoop)
  strip_width = eye.laid_out.shape.strip_width()
  for strip in 0..=eye.laid_out.strip_at(trip.edge()) {
    (left, shift) = (F32(strip) * strip_width, eye.laid_out.shift(strip))
    right = min(left + strip_width, trip.edge())
    land = Rectangle {
      top_left: vec2(left, 0) + shift,
      bottom_right: vec2(right, land_height) + shift,
    }

    expect not is_under_hoop(land, hoop)
  }
}

test "in any tall window the hoop opens to half its width or more, in view and on bare paper" {
  aspect = F32(each(5, 35, 50, 59, 65, 72, 79)) / 100
  var trip = World(7), eye = Camera()
  trip.toggle_hurry()
  for _ in 0..150 {
    trip.step(0.1)
    eye.step(trip, aspect, 0.1)
    expect_on_bare_paper(Hoop(trip, eye), trip, eye)
  }

  expect Hoop(trip, eye).radius * 2 >= eye.seen().size.x / 2
}

test "the hoop keeps off the land and the bus all through the fold, wherever the bus has got to" {
  aspect = F32(each(35, 59, 79, 200)) / 100
  var trip = World(7)
  trip.toggle_hurry()
  for _ in 0..10 { trip.step(1.0) }
  while trip.stopped_for is none {
    trip.step(1.0)
    var eye = Camera()
    eye.is_pulled_back = true
    while eye.laid_out.amount < 1 {
      eye.step(trip, aspect, 0.05)
      expect_on_bare_paper(Hoop(trip, eye), trip, eye)
    }
  }
}

test "a tall picture's hoop stays in view when someone looks back" {
  var trip = World(7), eye = Camera()
  trip.step(60.0)
  eye.step(trip, 0.59, 0)
  eye.move(vec2(2, 0), 1, Vec2.zero())
  expect eye.has_strayed()
  expect_on_bare_paper(Hoop(trip, eye), trip, eye)
}
