// These compare the land that the GPU draws with the land that has been knitted.
import test_tabs { TestColor }
import ./felt { Patch }
import ./fold { Shape }
import ./looking { is_paper, spare_seed }
import ./pixels { is_among, levels_of, looks_like }
import ./shadowing { Shadowed }
import ./trimmings

with test_tabs

// A pixel from each stitch, by its course and its place in that.
type Stretch = Map<(Int, Int), TestColor>

// Where the middle of a stitch's course is drawn, part of the way `down` the stitch.
fn place_in(x: Int, y: Int, down: F32) -> Vec2 {
  even = vec2(F32(x) + 0.5, F32(y) + down)
  (even * 2 - fabric.hand_knitted(even)) * vec2(course_width, 1)
}

fn is_covered(place: Vec2, patches: [Patch]) -> Bool {
  patches.any(patch => (patch.center - place).length() < patch.half.length() + 1)
}

// Reads the courses from `first` up to `end`, and expects each stitch to show its own color. It
// leaves out those that smoke, birds or snow may be in front of.
fn expect_stretch(page: Shadowed, first: Int, end: Int) -> Stretch {
  in_front = trimmings.collage(page.trip, page.eye.seen(), 1).patches
  var stretch = Stretch(), wrong = Stretch()
  for x in first..end {
    for y, stitch in page.trip.land.courses[x].stitches {
      // This aims at one leg of the V, since the next stitch nests in its middle.
      place = place_in(x, y, 0.75)
      if is_covered(place, in_front) { continue }

      seen = page.color_at(page.pixels_at(place, page.strip_of(x))[0])
      if not looks_like(seen, stitch.color) { wrong[(x, y)] = seen }
      stretch[(x, y)] = seen
    }
  }

  expect wrong == Stretch()
  expect stretch.size > (end - first) * course.height * 3 / 4
  stretch
}

fn expect_unchanged(before: Stretch, after: Stretch) {
  for stitch, was in before {
    now = after.get(stitch) else continue
    expect [now.r - was.r, now.g - was.g, now.b - was.b].all(change => change.abs() <= 1)
  }
}

test "a stretch looks the same after plucking, hurrying, pulling back and losing the GPU" {
  set_time_limit(10m)
  var page = Shadowed(2)
  page.ride(80)

  // The ribbing ends in the middle of it.
  page.visit(256)
  (first, end) = (264, 312)
  before = expect_stretch(page, first, end)

  page.pluck()
  page.ride(6)
  expect_unchanged(before, expect_stretch(page, first, end))

  page.toggle_hurry()
  page.ride(40)
  expect_unchanged(before, expect_stretch(page, first, end))

  page.visit(256)
  expect_unchanged(before, expect_stretch(page, first, end))

  page.lose_gpu()
  expect_unchanged(before, expect_stretch(page, first, end))
}

test "a second sweater's land is all its own, when it's knitted in a hurry and across a seam" {
  set_time_limit(10m)
  var page = Shadowed(1)
  page.toggle_hurry()
  page.ride(42)
  page.change_sweater()
  page.toggle_hurry()
  page.ride(37)

  // The needles and their loops hide the newest courses.
  end = page.trip.land.courses.size - 6
  expect end - 60 < Shape.wide.strip_courses() < end
  _ = expect_stretch(page, end - 60, end)

  // A reload knits it again.
  page.reload()
  _ = expect_stretch(page, end - 20, end)
}

test "a link shows the land at its place within two seconds" {
  set_time_limit(10m)
  var page = Shadowed(spare_seed)
  page.follow_link(4242, 3000)
  _ = expect_stretch(page, 2974, 2994)
}

// Reads a grid of places all over what's been knitted, and expects each to show the land there.
fn expect_blanket(page: Shadowed, spacing: Int = 12) -> Stretch {
  var stretch = Stretch(), wrong = Stretch()
  for x in 6..page.trip.land.courses.size - 6 by spacing {
    for y in 3..course.height - 2 by 7 {
      place = vec2((F32(x) + 0.5) * course_width, F32(y) + 0.5)
      seen = page.color_at(page.pixels_at(place, page.strip_of(x))[0])
      around = page.trip.land.courses[x - 2..=x + 2].flat_map(line => line.stitches[y - 2..=y + 2])
      if not is_among(seen, around.map(stitch => stitch.color)) { wrong[(x, y)] = seen }
      stretch[(x, y)] = seen
    }
  }

  expect wrong == Stretch()
  stretch
}

test "the blanket shows the whole trip, and comes back after losing the GPU or a reload" {
  set_time_limit(10m)
  var page = Shadowed(3)
  page.toggle_hurry()
  page.ride(230)
  before = expect_blanket(page)
  page.lose_gpu()
  expect expect_blanket(page) == before
  page.reload()
  _ = expect_blanket(page, spacing: 60)
}

test "on an upright phone, the finished blanket fills two thirds of the picture's height" {
  set_time_limit(10m)
  var page = Shadowed(4242)
  page.resize(390, 800)
  page.toggle_hurry()
  page.ride(230)
  rows = List.filled_by(page.size.y.to_int_clamped() / 4, k => k * 4)
  top = rows.first_where(y => not is_paper(page.tab, 195, y)) else panic("there's no blanket")
  bottom = rows.last_where(y => not is_paper(page.tab, 195, y)) else panic("there's no blanket")
  expect F32(bottom - top) >= page.size.y * 2 / 3
  expect rows.first() != top and rows.last() != bottom
}

test "in either shape, each knitted course is drawn on just one strip, and the bus is on the last" {
  laid_out = Fold { shape: each(Shape.wide, Shape.tall), amount: 1 }
  for seam in 480..=trip_courses by 480 {
    for knitted in seam - 1..=min(seam + 1, trip_courses) {
      edge = F32(knitted) * course_width
      drawn = strips(edge, laid_out)
      for x in 0..knitted {
        expect drawn.count(strip => strip.left < (F32(x) + 0.5) * course_width < strip.right) == 1
      }

      expect drawn.last() is some(last) and last.left <= edge <= last.right
    }
  }
}

fn expect_row_in_view(page: Shadowed, y: Int, first: Int, end: Int) {
  for x in first..end {
    color = page.trip.land.courses[x].stitches[y].color
    expect page.pixels_at(place_in(x, y, 0.75), page.strip_of(x))
      .any(pixel => looks_like(page.color_at(pixel), color))
  }
}

test "on an upright phone, the + key zooms in on the land, and not on the paper above it" {
  set_time_limit(10m)
  var page = Shadowed(1)
  page.resize(390, 800)
  page.ride(25)
  page.look_closer(9)
  page.ride(1)
  expect_row_in_view(page, course.height / 2, 78, 102)
}

test "the tall blanket shows the whole trip, and a tap on a village goes there" {
  set_time_limit(10m)
  var page = Shadowed(4242)
  page.resize(390, 800)
  page.toggle_hurry()
  page.ride(230)
  _ = expect_blanket(page, spacing: 60)
  for name in ["Cuffley", "Castoff"] {
    village =
      page.trip.scenery.villages.first_where(other => other.name == name) else panic("no {name}")
    page.visit((village.start + village.end) / 2)

    // This row runs through the letters of its name.
    expect_row_in_view(page, course.road_bottom + 3, village.start, village.end - 6)
  }
}

test "a phone that's turned in mid-fold gets the other blanket, and the bus drives on" {
  set_time_limit(10m)
  var page = Shadowed(4242)
  page.resize(390, 800)
  page.toggle_hurry()
  page.ride(96)
  page.toggle_hurry()
  page.toggle_blanket()
  page.ride(1)
  for (width, height, strip_count) in [(800, 390, 6), (390, 800, 12)] {
    before = page.trip.distance
    page.resize(width, height)
    page.ride(3)
    expect page.eye.laid_out.shape.strip_count == strip_count and page.trip.distance > before + 9.0
    _ = expect_blanket(page, spacing: 60)
  }
}

// The middle of a stitch is the top of a purl, and the cleft of a V, which a bright one lightens.
// Those have about 104, 67 and 83 percent of their wool's brightness.
fn finish_seen(page: Shadowed, middle: Vec2, color: u32) -> course.Finish {
  around = page.pixels_at(middle, 0).map(pixel => page.color_at(pixel))
  darkest = around.map(seen => max(seen.r, max(seen.g, seen.b))).sorted()[0]
  own = levels_of(color).sorted()[2]
  match darkest * 100 / own {
    0..=78 => :knit
    79..=92 => :bright
    else => :purl
  }
}

test "close up, each stitch of a sunrise over a hedge is knit, purl or bright, as it was knitted" {
  set_time_limit(10m)
  var page = Shadowed(1), finishes = Set<course.Finish>(), wrong = List<(Int, Int)>()
  page.resize(1280, 720)
  page.ride(25)
  page.look_closer(9)
  page.ride(1)
  in_front = trimmings.collage(page.trip, page.eye.seen(), 1).patches
  for x in 45..75 {
    for y in 28..46 {
      middle = place_in(x, y, 0.5)
      if is_covered(middle, in_front) { continue }
      stitch = page.trip.land.courses[x].stitches[y]
      if finish_seen(page, middle, stitch.color) != stitch.finish { wrong.push((x, y)) }
      _ = finishes.add(stitch.finish)
    }
  }

  expect wrong == []
  expect finishes.size == 3
}
