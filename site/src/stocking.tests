// Helpers for tests that read and write the browser's kept trips.
import test_tabs { BrowserTab, css, wait }
import ./looking { caption, is_on }
import ./progress { Progress }
import ./records { Kept }
import ./seeds { Seed }
import ./world { World }

// Keeps a trip that was driven `minute` minutes into a day that's weeks before the test begins.
pub fn stock(
  tab: BrowserTab,
  seed: Seed,
  courses: F64,
  minute: Int = 0,
  is_finished: Bool = false,
) {
  driven = Moment.from_seconds(1_800_000_000 + minute * 60)
  store(tab, seed, Progress { courses, is_finished }, driven)
}

// Keeps a trip as a running tab would, which is with a date after anything that the page has done.
pub fn save_from_another_tab(tab: BrowserTab, seed: Seed, courses: F64) {
  store(tab, seed, Progress { courses }, Clock.now() + 1h)
}

const weeks = 24h * 7 * 3
pub const centuries = 24h * 365 * 200

// A test can't move the page's clock. So this keeps a trip that was driven while it was fast.
pub fn put_clock_back(tab: BrowserTab, driven_seed: Seed, by: Duration = weeks) {
  store(tab, driven_seed, Progress { courses: 1000.0 }, Clock.now() + by)
}

fn store(tab: BrowserTab, seed: Seed, made: Progress, driven: Moment) {
  trip = Kept { seed, progress: made, cast_on: driven, driven }
  tab.store(:unsent, records.key_of(seed), trip.record())
}

pub fn kept_of(tab: BrowserTab, seed: Seed) -> Kept? {
  records.parse(records.key_of(seed), try tab.stored(:unsent, records.key_of(seed)))
}

pub fn courses_kept(tab: BrowserTab, seed: Seed) -> F64 {
  (kept_of(tab, seed) else panic("seed {seed} isn't kept")).progress.courses
}

// The seeds in the open drawer, with "In use" after the one that is.
pub fn listed(tab: BrowserTab) -> List<Text> { tab.texts(css(".name button, .pin")) }

pub fn whereabouts_of(tab: BrowserTab, seed: Seed) -> List<Text> {
  tab.texts(css("#whereabouts-{seed} p"))
}

// Seed 4242 is in the mountains after this.
pub fn hurry_to_mountains(tab: BrowserTab) {
  wait(10s)
  tab.click("Hurry")
  wait(100s)
}

// How far a new trip has gone after some frames of half a second.
pub fn courses_after(frames: Int) -> F64 { distance_after(World(0), frames) }

fn distance_after(take trip: World, frames: Int) -> F64 {
  if trip.is_paused { trip.toggle_pause() }
  for _ in 0..frames { trip.step(0.5) }
  trip.distance
}

// The page doesn't say how many courses it has. So this rides on for three seconds, pauses again,
// and sees that the bus has got to just where it should from there, at the usual pace.
pub fn expect_paused_at(tab: BrowserTab, seed: Seed, courses: F64) {
  wait(1s)
  expect tab.address() == "/?seed={seed}"
  expect not is_on(tab, "Hurry") and not tab.is_visible("Back to the bus")
  tab.click("Ride on")
  wait(3s)
  tab.click("Pause")
  expect courses_kept(tab, seed) == distance_after(World.taken_up(seed, Progress { courses }), 6)
}

pub fn agree_to(tab: BrowserTab, button: Str) {
  tab.click(button)
  tab.click(css(".confirm-buttons .danger"))
}

// The caption, and if the trip is paused, the part of its link that says how many courses it has.
pub fn what_shows(tab: BrowserTab) -> List<Text> {
  if not is_on(tab, "Pause") { return caption(tab) }
  tab.click("Copy link")
  caption(tab) + [tab.copied()?.cut('?').1 else panic("no link was copied")]
}
