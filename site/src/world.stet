// Everything that changes as the journey goes on. It has nothing on the GPU, so it outlasts one
// that's lost.
import math { tau }
import shading { Vec2, mix, noise, saturate, smoothstep, vec2 }
import ./bus
import ./course { courses_per_stitch }
import ./ending
import ./garment
import ./land { Land, trip_courses }
import ./layout { course_width, ground, is_within }
import ./needles
import ./owner { Owner, Pose }
import ./progress { Progress }
import ./ripples { Ripples }
import ./scenery { Scenery }
import ./seeds { Seed }
import ./sweater { Sweater, row_stitches }
import ./swing { swing, within_one }
import ./thread { Thread }
import ./twang { Twang }

const trip_minutes = 30
const courses_per_second = F64(trip_courses) / F64(trip_minutes * 60)
const hurried_pace = 10
const boarding_seconds = 6.0
const longest_pull: F32 = 20

// By this time the owner is seated, and the view has widened.
pub const opening_seconds = 9.0

// The bus keeps this far ahead of the needles.
const lead: F32 = 14

// `distance` is how far the bus has gone, in courses, and a `pace` of 1 is its usual speed.
pub type World {
  pub readonly seed: Seed,
  pub readonly design: Sweater,
  pub readonly reader: Owner,
  pub readonly scenery: Scenery,
  pub readonly land: Land,
  // This stands still during a pause.
  pub readonly time: F64 = 0.0,
  pub readonly distance: F64 = 0.0,
  pace: F64 = 0.0,
  // The seconds since the bus reached the sea, until the ending is over.
  pub readonly stopped_for: F32? = none,
  pub readonly is_hurrying: Bool = false,
  pub readonly is_paused: Bool = false,
  twang: Twang = Twang {},
  pub readonly is_thread_held: Bool = false,
  // How far the hand has moved since it took hold, which may be further than the thread stretches.
  hand: Vec2 = Vec2.zero(),
  pub readonly ripples: Ripples = Ripples {},
}
  // The scenery and the yarn, which includes what the owner wears, come from the seed's one design.
  claim @design == Sweater(@seed) and @scenery == Scenery(@design, @seed)
  claim @land.yarn.whole == @design.stitches and @scenery.is_from(@design)
  // So does every stitch of the land, however the bus has been hurried or the thread plucked.
  claim every x, line in @land.courses { line.shows(@scenery.picture(x, line.wool)) }
  // The picture shows `distance` courses. Those have all been knitted, and no more have.
  claim 0.0 <= @distance <= F64(trip_courses)
  claim F64(@land.courses.size) == @distance.ceil()
  claim is_within(@twang.pull, 25)
  // The bus stops just when it reaches the sea, and is never in a hurry after that.
  claim (@stopped_for is none) == (@distance < F64(trip_courses))
  claim @stopped_for is none or not @is_hurrying
  // A finished trip is never paused.
  claim not (@is_paused and (@stopped_for else 0) >= ending.curtain)
  // While it's paused nothing unravels or is knitted, and boarding and the ending wait.
  claim every pub method {
    if old @is_paused {
      identical(@land, old @land)
        and identical((@distance, @time, @stopped_for), old (@distance, @time, @stopped_for))
    }
  }
  // The bus never backs up, which would hide some land.
  claim every method { @distance >= old @distance }
  // Land once knitted stays as it was, whatever is done to the world.
  claim every method {
    @seed == old @seed and (old @land).courses.is_prefix_of(@land.courses)
  }

// Course `x` is knitted from a stitch of stripe `k`. So it lies in that stripe's region, and is in
// one of that stripe's two wools.
pub proof fn lies_in_its_stripes_country(trip: World, x: Int, k: Int) {
  require 0 <= x < trip_courses and 0 <= k < trip.design.stripes.size
  require trip.design.stripes[k].has_row(x / courses_per_stitch / row_stitches)

  spec stripe = trip.design.stripes[k]
  claim trip.scenery.region_at(x) returns _
  claim trip.scenery.region_at(x).is_from(stripe)
  claim if trip.land.courses.get(x) is some(line) {
    line.wool == stripe.wool or line.wool == stripe.country.contrast
  }
}

pub fn World.new(seed: Seed) -> World {
  claim result.seed == seed and result.land.courses.is_empty()

  design = Sweater(seed)
  World { seed, design, reader: Owner(seed), scenery: Scenery(design, seed), land: Land(design) }
}

// A trip that was put down. An ending that wasn't over starts again.
pub fn World.taken_up(seed: Seed, from: Progress) -> World {
  claim result.seed == seed and result.distance == from.courses
  claim result.is_over() == from.is_finished and result.is_paused == not from.is_finished
  claim from.is_finished or (result.stopped_for else 0) == 0
  claim not result.is_hurrying and result.time >= boarding_seconds

  var trip = World(seed)
  trip.advance_to(from.courses)
  trip.time = opening_seconds
  if from.is_finished { trip.stopped_for = ending.curtain } else { trip.is_paused = true }
  trip
}

// There's none until the first course.
pub fn World.progress(self) -> Progress? {
  claim (result is none) == @land.courses.is_empty()
  claim if result is some(made) { made.courses == @distance and made.is_finished == @is_over() }

  if @distance > 0.0 { Progress { courses: @distance, is_finished: @is_over() } } else { none }
}

// Two trips that have gone equally far in one seed have the same sweater, strand and land, whether
// they were driven there or taken up.
pub proof fn breaks_leave_no_mark(one: World, other: World) {
  require one.seed == other.seed and one.distance == other.distance

  claim one.design == other.design and one.land.yarn == other.land.yarn
  claim one.land.courses == other.land.courses

  same_distance_same_count(
    one.distance, other.distance, one.land.courses.size, other.land.courses.size,
  )
}

proof fn same_distance_same_count(
  distance: F64,
  other_distance: F64,
  count: Int,
  other_count: Int,
) {
  require distance == other_distance
    and 0 <= count <= trip_courses
    and 0 <= other_count <= trip_courses
  require F64(count) == distance.ceil() and F64(other_count) == other_distance.ceil()
  claim count == other_count
}

// A step that goes back in time, or isn't a number, does nothing.
pub fn World.step(edit self, seconds: F64) {
  if not (seconds >= 0.0) { return }
  @ripples.step(F32(seconds))
  if not @is_thread_held { @twang.age += F32(seconds) }
  if @is_paused { return }

  @time += seconds
  if @stopped_for is some(before) {
    @play_ending(before, before + F32(seconds))
  } else {
    @drive(seconds)
  }
}

fn World.play_ending(edit self, from: F32, to: F32) {
  proved require @stopped_for is not none and not @is_paused

  @stopped_for = min(to, ending.curtain)
  if ending.tugs.any(tug => from < tug <= to) and not @is_thread_held { @pluck() }
}

pub fn World.is_over(self) -> Bool { (@stopped_for else 0) >= ending.curtain }

pub fn World.can_hurry(self) -> Bool { @stopped_for is none }

pub fn World.toggle_hurry(edit self) {
  if @can_hurry() { @is_hurrying = not @is_hurrying }
}

// The bus stops dead, so it rides on from a standstill whatever its pace was.
pub fn World.toggle_pause(edit self) {
  claim @is_paused == (not old @is_paused and not old @is_over())

  if not @is_over() { (@is_paused, @pace) = (not @is_paused, 0.0) }
}

fn World.drive(edit self, seconds: F64) {
  @pace += (@wanted_pace() - @pace) * (1.0 - (-1.5 * seconds).exp())
  braking = 0.15 + (F64(trip_courses) - @distance) / 6.0
  @pace = min(@pace, braking)
  reached = min(@distance + seconds * @pace * courses_per_second, F64(trip_courses))
  if reached > @distance { @advance_to(reached) }
}

fn World.advance_to(edit self, distance: F64) {
  proved require @distance < distance <= F64(trip_courses)

  @distance = distance
  @land.knit_to(courses_in(distance), @scenery)
  if distance == F64(trip_courses) { (@stopped_for, @is_hurrying) = (0, false) }
}

// A course counts as soon as any of it shows.
pub fn courses_in(distance: F64) -> Int {
  proved require 0.0 <= distance <= F64(trip_courses)
  claim 0 <= result <= trip_courses
  claim F64(result) == distance.ceil()

  distance.ceil().to_int_clamped()
}

// The bus leaves town briskly, so that there's soon some land to look at.
fn World.wanted_pace(self) -> F64 {
  if @time < boarding_seconds { return 0.0 }
  if @is_hurrying { return F64(hurried_pace) }
  1.0 + 2.0 * F64(smoothstep(110, 60, F32(@distance)))
}

// How long the rest of the way takes at the chosen pace, with no speeding up or braking.
pub fn World.minutes_to_go(self) -> Int {
  // That many minutes would finish the land, and one fewer wouldn't.
  spec per_minute = trip_courses / (if @is_hurrying { 3 } else { 30 })
  claim (result - 1) * per_minute < trip_courses - finished_in(@distance) <= result * per_minute
  claim (result >= 1) == (@stopped_for is none)

  minutes_from(@distance, @is_hurrying)
}

pub fn minutes_from(distance: F64, is_hurrying: Bool) -> Int {
  proved require 0.0 <= distance <= F64(trip_courses)

  unfinished = trip_courses - finished_in(distance)
  chosen_pace = if is_hurrying { hurried_pace } else { 1 }
  (unfinished * trip_minutes).ceil_div(trip_courses * chosen_pace)
}

// A course isn't finished until all of it shows.
fn finished_in(distance: F64) -> Int {
  proved require 0.0 <= distance <= F64(trip_courses)
  claim 0 <= result <= trip_courses
  claim F64(result) == distance.floor()
  claim (result < trip_courses) == (distance < F64(trip_courses))

  distance.floor().to_int_clamped()
}

// The time for whatever sways or drifts. It starts again every six hours, since an F32 that counted
// on for days couldn't tell one frame from the next.
pub fn World.clock(self) -> F32 { F32(@time % (6.0 * 3600.0)) }

// How much of a rush the bus is in, from 0 to 1.
pub fn World.haste(self) -> F32 { F32(@pace / F64(hurried_pace)) }

// Where the needles are.
pub fn World.edge(self) -> F32 {
  claim 0 <= result <= 5000

  F32(@distance) * course_width
}

// The point that the bus's parts are measured from, which bounces along with its body.
pub fn World.bus_at(self) -> Vec2 {
  claim is_within(result, 6000) and ground - 1 <= result.y <= ground + 1

  bounce = swing(@clock() * 7) * 0.04 + within_one(noise(vec2(@edge() * 0.3, 0)) - 0.5) * 0.4
  vec2(@edge() + lead, ground + bounce)
}

// How far the owner has walked from the shelter to their seat, from 0 to 1.
fn World.boarded(self) -> F32 { smoothstep(0.3, F32(boarding_seconds) - 0.5, F32(@time)) }

fn World.stride(self) -> F32 { swing(@boarded() * tau * 4) }

pub fn World.pose(self) -> Pose {
  stopped = @stopped_for else 0
  Pose {
    mood: ending.beat_at(stopped).mood,
    stride: @stride(),
    book_drop: ending.book_drop(stopped),
    time: @clock(),
  }
}

// Where the middle of the sweater's hem is, or was.
pub fn World.hem(self) -> Vec2 {
  claim is_within(result, 8000)

  hem_at(@bus_at(), @boarded(), @stride())
}

fn hem_at(bus_at: Vec2, boarded: F32, stride: F32) -> Vec2 {
  proved require is_within(bus_at, 6000) and -4 <= boarded <= 4 and -1 <= stride <= 1
  proved require ground - 1 <= bus_at.y <= ground + 1
  claim is_within(result, 8000)

  along_bus = mix(6 - lead, bus.seat, boarded)
  feet = mix(ground, bus_at.y + bus.floor, smoothstep(-4, 0, along_bus))
  vec2(bus_at.x + along_bus, feet - owner.leg_length + stride.abs() * 0.2)
}

pub fn World.thread(self) -> Thread {
  claim result.is_in_bounds()

  time = @clock()
  Thread {
    land_end: needles.crossing(@edge(), time),
    sweater_end: on_sweater(@hem(), garment.loose_end(@land.yarn)),
    time,
    twang: @twang,
  }
}

fn on_sweater(hem: Vec2, from_hem: Vec2) -> Vec2 {
  proved require is_within(hem, 8000) and is_within(from_hem, 100)
  claim is_within(result, 1e4)

  hem + from_hem
}

// How much of the stitch that's on the needles has been used, from 0 to 1.
pub fn World.used_of_stitch(self) -> F32 {
  F32((@distance + 1.0) / F64(courses_per_stitch) - F64(@land.yarn.knitted.size))
}

// Takes hold of the thread, if it's within `reach` of the place.
pub fn World.grab(edit self, place: Vec2, reach: F32) {
  @twang = @thread().hold(place, reach) else return
  (@is_thread_held, @hand) = (true, Vec2.zero())
}

pub fn World.pull(edit self, by: Vec2) {
  @hand += by
  @twang.pull = @hand.normalize_or_zero().map(within_one)
    * (saturate(@hand.length() / longest_pull) * longest_pull)
}

// Lets the thread go without rippling the hills.
pub fn World.let_go(edit self) { @is_thread_held = false }

// Lets the thread go. If it hasn't been pulled aside, it's given a flick.
pub fn World.pluck(edit self) {
  if not @is_thread_held or @twang.pull.length() < 2 { @twang = Twang { pull: vec2(6, -5) } }
  @is_thread_held = false
  @ripples.start(1.6 + @twang.pull.length() * 0.2)
}
