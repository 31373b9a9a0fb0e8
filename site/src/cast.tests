// These follow the drawn strand, a piece at a time, from the needles to the sweater.
import shading { Camera2d, Vec2, srgb, vec2 }
import test_tabs
import ./looking { shows, spare_seed }
import ./pixels { difference }
import ./seeds { Seed }
import ./shadowing { Shadowed }
import ./trimmings
import ./wool { Wool }

with test_tabs

// At this size most of the strand is over three pixels wide.
fn open_large(seed: Seed) -> Shadowed {
  var page = Shadowed(seed)
  page.resize(1280, 720)
  page
}

// This includes the gull's shadow.
fn is_behind_gull(trip: World, place: Vec2) -> Bool {
  time = trip.stopped_for else return false
  var gull = Collage()
  ending.add_gull(edit gull, trip.thread().point_at(0.24), time)
  gull.patches.any(patch => (patch.center - place).length() < patch.half.length() + 0.5)
}

// A piece that's under three pixels wide may fill none of them, and only tint what's behind it.
fn is_tinted(page: Shadowed, pixel: (Int, Int), color: u32) -> Bool {
  [-2, 2].any(
    down => difference(page.color_at(pixel), color) * 3
      < difference(page.color_at((pixel.0, pixel.1 + down)), color) * 2
  )
}

fn can_see(page: Shadowed, piece: Piece, place: Vec2) -> Bool {
  wool = page.trip.land.yarn.strand.first_where(other => srgb(other.color) == piece.color)
    else return false
  is_thin = piece.radius < 1.5 * page.eye.seen().size.y / page.size.y
  page.pixels_at(place, page.eye.laid_out.strip_at(page.trip.edge())).any(
    pixel => shows(page.tab, pixel.0, pixel.1, wool.color)
      or (is_thin and is_tinted(page, pixel, wool.color))
  )
}

// The pieces that can't be seen in their wool's color, counted from the needles.
fn unseen_pieces(page: Shadowed) -> List<Int> {
  pieces = page.trip.thread().pieces(page.trip.land.yarn.strand, page.trip.used_of_stitch())
  var unseen = List<Int>()
  for k, piece in pieces {
    middle = piece.from.mix(piece.to, 0.5)

    // A later piece's round end may lie over this one.
    on_top =
      pieces[k..].last_where(other => (other.from - middle).length() < other.radius) else piece
    is_seen = can_see(page, on_top, middle) or can_see(page, piece, middle)
    if not is_seen and not is_behind_gull(page.trip, middle) { unseen.push(k) }
  }

  unseen
}

// In the whole blanket, the part beyond the bus's platform is about half a pixel wide, and shares
// its pixels with the seat and the owner.
fn unseen_outside_cabin(page: Shadowed) -> List<Int> { unseen_pieces(page).filter(k => k < 80) }

test "the strand is unbroken on a trip that a link has opened" {
  set_time_limit(10m)
  var page = open_large(spare_seed)
  page.follow_link(4242, 3000)
  expect unseen_pieces(page) == []
}

test "the strand is unbroken while the owner boards, in two wools, and in mid-pluck" {
  set_time_limit(10m)
  var page = open_large(3)
  page.ride(2)
  expect unseen_pieces(page) == []

  page.toggle_hurry()
  page.ride(40)
  expect Set.of(page.trip.land.yarn.strand) == Set.of([Wool.spruce, :lichen])
  expect unseen_pieces(page) == []

  // The thread swings to one side, and then to the other.
  page.pluck()
  for side in [F32(-1), 1] {
    page.blink(110ms)
    expect page.trip.thread().twang.offset_at(0.5).x * side > 2
    expect unseen_pieces(page) == []
  }
}

test "the strand is unbroken while the land folds into a blanket, and once it has" {
  set_time_limit(10m)
  var page = open_large(3)
  page.toggle_hurry()
  page.ride(48)
  page.toggle_blanket()
  page.ride(1)
  expect 0 < page.eye.laid_out.amount < 1 and unseen_pieces(page) == []

  // The strips gather around the one that's in view, so now the bus's strip has to move.
  page.toggle_blanket()
  page.visit(200)
  page.toggle_blanket()
  page.ride(3)
  expect page.eye.laid_out.anchor != page.eye.laid_out.strip_at(page.trip.edge())
  expect unseen_outside_cabin(page) == []
}

test "the strand is unbroken at the collar, as the gull tugs, and in the finished blanket" {
  set_time_limit(10m)
  var page = open_large(4)
  page.toggle_hurry()
  page.ride(190)
  expect page.trip.land.yarn.worn.size < 48 and unseen_pieces(page) == []
  page.ride(7)
  expect page.trip.thread().twang.age < 1 and unseen_pieces(page) == []
  page.ride(30)
  expect page.eye.laid_out.amount == 1 and unseen_outside_cabin(page) == []
}

test "in a tall window the strand is unbroken on the ride, in mid-fold and in the blanket" {
  set_time_limit(10m)
  var page = Shadowed(7)
  page.resize(390, 800)
  page.ride(60)
  expect unseen_pieces(page) == []

  // This takes the bus past a seam that a wide blanket doesn't have.
  page.resize(780, 1400)
  page.toggle_hurry()
  page.ride(10)
  page.toggle_blanket()
  page.ride(1)
  expect page.eye.laid_out.strip_at(page.trip.edge()) == 1 and unseen_pieces(page) == []
  page.ride(3)
  expect unseen_outside_cabin(page) == []
}

// The parts that never rest: the bus, the owner, the smoke and birds, and the loose yarn.
fn moving_parts(trip: World) -> List<List<Vec2>> {
  all_land = Camera2d { top_left: Vec2.zero(), size: vec2(trip.edge(), 80) }
  collages = [behind_sweater(trip), in_front_of_sweater(trip), trimmings.collage(trip, all_land, 1)]
  collages.map(art => art.patches.map(patch => patch.center))
    + [loose_yarn(trip).map(piece => piece.from)]
}

test "however long the page has run, everything has a place, and moves on in each frame" {
  var trip = World(1), stuck = List<(F64, Int)>(), lost = List<(F64, Int)>()
  for days in [1.0, 6.3, 23.1, 400.7, 4000.2] {
    trip.step(days * 24.0 * 3600.0)
    for _ in 0..3 {
      before = moving_parts(trip)
      trip.step(1.0 / 120.0)
      for k, part in moving_parts(trip) {
        if part == before[k] { stuck.push((days, k)) }
        if not part.all(place => place.is_finite()) { lost.push((days, k)) }
      }
    }
  }

  expect stuck == []
  expect lost == []
}
