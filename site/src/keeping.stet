// Takes this tab's trip off the shelf, and puts it back as it goes.
import ./kept { Kept }
import ./progress { Progress }
import ./seeds { Seed }
import ./shelf

// `cast_on` tells which kept trip this has been offered to. It's none after each step of the bus.
data Driven { seed: Seed, progress: Progress, cast_on: Moment? = none }

// `found` is what was kept of the trip then.
data Opening { seed: Seed, at: Moment, era: Text?, found: Kept?, is_by_link: Bool = false }

// Where this tab has driven the trip in use to, if it has driven it at all.
var own: Driven? = none

// This is none once the page has been left.
var opened: Opening? = none
pub var is_refused = false

// The latest that any trip is known to have been driven. The clock may since have been put back.
var latest = Moment.epoch()

// This goes on in a pause. The browser may have room by then, or a tab that saved at the same
// instant may have written a shorter trip over this one.
task keep_every_second {
  loop {
    await sleep(1s)
    keep()
  }
}

task keep_when_hidden {
  loop {
    await Window.wait_for(["visibilitychange"])
    keep()
  }
}

// Keeps the trip in use for the last time. The page may still get a frame, now or as it comes back,
// but nobody is driving then.
pub fn leave() {
  keep()
  (@own, @opened) = (none, none)
}

// Leaves the trip in use, and gives what's kept of the one that takes its place.
pub fn change_to(seed: Seed) -> Progress? {
  leave()
  (era, found) = (shelf.join_era(), shelf.find(seed))
  @is_refused = false
  @opened = Opening { seed, at: Clock.now(), era, found }
  found?.progress
}

// Opening a link counts as driving to its place, so a further trip that's kept isn't shortened.
pub fn follow_link(seed: Seed, place: Progress) {
  claim before shelf.offer(offered, made, _) { offered == seed and made == place }

  if edit @opened is some(opening) { opening.is_by_link = true }
  note(seed, place)
  keep()
}

pub fn note(seed: Seed, made: Progress) {
  if @opened is none { return }
  if @own is none and shelf.trips().first() is some(top) { @latest = top.driven }
  @own = Driven { seed, progress: made }
}

pub fn keep() {
  trip = @own else return
  if is_discard_late() { return }
  if trip.cast_on is none {
    @latest = max(Clock.now(), @latest + 1ms)
  } else if shelf.find(trip.seed)?.cast_on != trip.cast_on and not is_link_overwritten() {
    // It has been forgotten or started again, and only driving on brings it back.
    return
  }

  @is_refused = not shelf.offer(trip.seed, trip.progress, @latest)
  @own = Driven { ..trip, cast_on: shelf.find(trip.seed)?.cast_on }
}

// Whether the trip in use was taken from a shelf that a crash had set back.
pub fn is_outdated() -> Bool { (@own is none and is_save_late()) or is_discard_late() }

// Whether the trip that was taken up has since gone or got shorter, though no tab has discarded it.
fn is_discard_late() -> Bool {
  opening = @opened else return false
  taken_up = opening.found else return false
  not opening.is_by_link
    and is_same_era()
    and shelf.find(opening.seed)?.progress.reaches(taken_up.progress) != true
}

fn is_same_era() -> Bool { @opened?.era is some(era) and shelf.era() == era }

// A link's place is kept at once, so after a crash a late save or discard is put back over it.
fn is_link_overwritten() -> Bool { @opened?.is_by_link == true and is_same_era() }

// After a crash, the browser's last saves come back a moment after the page has opened. Unlike
// another tab's, they're dated before that.
fn is_save_late() -> Bool {
  opening = @opened else return false
  found = shelf.find(opening.seed) else return false
  opening.at.is_within_last(10s, Clock.now())
    and opening.found?.driven != found.driven
    and found.driven < opening.at
}
