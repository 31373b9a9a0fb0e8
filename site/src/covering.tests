// These see what the Paused label lies over.
import random { Rng }
import shading { vec2 }
import test_tabs { css }
import ./course { road_bottom }
import ./hoop { Hoop }
import ./layout { course_width }
import ./looking { caption, is_inside, is_on, spare_seed }
import ./outlines { Rectangle, bus_parts, is_under_hoop }
import ./shadowing { Shadowed }

with test_tabs

// The part of the world that an element lies over.
fn area_under(page: Shadowed, target: Str) -> Rectangle {
  box = page.tab.bounding_box(target)
  (from, to) = (vec2(F32(box.x), F32(box.y)), vec2(F32(box.x + box.width), F32(box.y + box.height)))
  Rectangle {
    top_left: page.eye.place_at(from / page.size),
    bottom_right: page.eye.place_at(to / page.size),
  }
}

// The parts of the picture that are under an element, of those that have to show.
fn hidden_by(page: Shadowed, target: Str) -> List<Text> {
  (area, trip, lens) = (area_under(page, target), page.trip, Hoop(page.trip, page.eye))
  var hidden = List<Text>()
  if bus_parts(trip).any(part => area.gap_to(part) == 0) { hidden.push("bus") }
  if trip.thread().points().any(point => area.gap_to(Rectangle.at(point)) <= 0.5) {
    hidden.push("thread")
  }

  if lens.radius > 0 and is_under_hoop(area, lens) { hidden.push("hoop") }

  // The village in the caption is 76 courses long, and its name is in the seven rows below the
  // road.
  name = Rectangle {
    top_left: vec2(max(trip.edge() - 76 * course_width, 0), F32(road_bottom)),
    bottom_right: vec2(trip.edge(), F32(road_bottom + 7)),
  }

  if trip.edge() > 0 and area.gap_to(name) == 0 { hidden.push("name") }
  hidden
}

fn expect_buttons_in_reach(page: Shadowed) {
  for button in ["Ride on", "Copy link"] {
    box = page.tab.bounding_box(button)
    expect is_inside(box, page.tab.bounding_box(css("canvas")))
    expect box.height >= 44.0 and box.width >= 76.0
  }
}

test "a link to a village shows its name, the bus, the thread and the hoop" {
  set_time_limit(10m)
  var page = Shadowed(spare_seed, has_touch: true)
  for (width, height) in [(321, 568), (321, 640), (390, 800), (568, 321), (1280, 760)] {
    page.resize(width, height)
    page.follow_link(4242, 3000, is_drawn: false)
    expect caption(page.tab)[0].ends_with("at Bobbin Green.")
    expect hidden_by(page, css(".paused")) == []
    expect_buttons_in_reach(page)

    page.tab.set_clipboard("")
    page.tab.tap("Copy link")
    expect page.tab.copied() == "https://page.test/?seed=4242&at=3000"
    page.tab.tap("Ride on")
    expect not is_on(page.tab, "Pause")
  }
}

test "a link to the first courses shows the bus on a small phone, and a pause shifts nothing" {
  set_time_limit(5m)
  var page = Shadowed(spare_seed, has_touch: true)
  page.resize(321, 568)
  page.follow_link(23, 3, is_drawn: false)
  expect hidden_by(page, css(".paused")) == []

  picture = page.tab.bounding_box(css("canvas"))
  for _ in 0..2 {
    page.toggle_pause()
    page.skip_frame()
    expect page.tab.bounding_box(css("canvas")) == picture
  }
}

// The view widens, the hoop opens and the needles climb to their highest in these first seconds.
test "the label hides nothing in any window, whenever the bus is paused" {
  set_time_limit(10m)
  var page = Shadowed(7, has_touch: true), rng = random.new(26)
  if each(false, true) { page.toggle_hurry() }
  for _ in 0..14 {
    for _ in 0..2 { page.skip_frame() }
    page.toggle_pause()
    for (width, height) in hard_windows + [any_window(edit rng)] {
      page.resize(width, height)
      page.skip_frame()
      expect hidden_by(page, css(".paused")).map(part => "the {part} at {width} by {height}") == []
      expect is_inside(page.tab.bounding_box(css(".paused")), page.tab.bounding_box(css("canvas")))
    }

    page.toggle_pause()
  }
}

// The smallest each way up, the two sides of where the hoop moves, and the least room by the bus.
const hard_windows: List<(Int, Int)> = [(321, 568), (568, 321), (344, 568), (347, 568), (568, 410)]

fn any_window(edit rng: Rng) -> (Int, Int) {
  (short, long) = (321 + rng.below(25).pow(2), 568 + rng.below(30).pow(2))
  if rng.below(2) == 0 { (short, long) } else { (long, short) }
}

test "the notes that come with the label hang below it, and hide nothing either" {
  set_time_limit(5m)
  var page = Shadowed(spare_seed, has_touch: true)
  page.tab.set_storage_full(each(false, true))
  for (width, height) in [(321, 568), (568, 321), (1280, 760)] {
    page.resize(width, height)
    page.follow_link(4242, 3000, is_drawn: false)
    page.toggle_pause()
    for _ in 0..9 { page.skip_frame() }
    page.toggle_pause()
    page.tab.tap("Copy link")
    page.skip_frame()
    (notes, toast) = (page.tab.bounding_box(css(".notes")), page.tab.bounding_box(css(".toast")))
    expect 0.0 <= toast.y - (notes.y + notes.height) < 20.0
    expect is_inside(toast, page.tab.bounding_box(css("canvas")))
    expect hidden_by(page, css(".toast")) == []
    if page.tab.count(css(".unkept")) > 0 { expect hidden_by(page, css(".unkept")) == [] }
  }
}

test "the label goes to the picture's foot while the view is away from the bus" {
  set_time_limit(5m)
  var page = Shadowed(spare_seed, has_touch: true)
  page.resize(321, 568)
  page.follow_link(4242, 3000, is_drawn: false)
  at_bus = page.tab.bounding_box(css(".paused"))
  for (away, back) in [("left", "Back to the bus"), ("b", "Blanket")] {
    page.tab.press(away)
    page.skip_frame()
    label = page.tab.bounding_box(css(".paused"))
    expect 0.0 < F64(page.size.y) - (label.y + label.height) < 20.0
    page.tab.tap(back)
    expect page.tab.bounding_box(css(".paused")) == at_bus
  }
}
