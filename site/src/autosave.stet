// Saves this tab's trip in the store as it goes.
import ./records { Kept }
import ./progress { Progress }
import ./seeds { Seed }
import ./trip_store

// `cast_on` tells which kept trip this has been offered to. Each step of the bus clears both that
// and `is_dated`.
data Driven { seed: Seed, progress: Progress, is_dated: Bool = false, cast_on: Moment? = none }

// `found` is what was kept of the trip then.
data Opening { seed: Seed, at: Moment, era: Text?, found: Kept?, is_by_link: Bool = false }

// Where this tab has driven the trip in use to, if it has driven it at all.
var own: Driven? = none

// This is none from when a trip is left until the next is opened.
var opened: Opening? = none
pub var is_refused = false

// The date of this tab's drive, or until it has one, the latest in the store.
var latest = Moment.epoch()

// This goes on in a pause. The browser may have room by then, or a tab that saved at the same
// instant may have written a shorter trip over this one.
task keep_every_second {
  loop {
    await sleep(1s)
    keep()
  }
}

task keep_when_hidden {
  loop {
    await Window.wait_for(["visibilitychange"])
    keep()
  }
}

// Keeps the trip in use for the last time. The page may still get a frame, now or as it comes back,
// but nobody is driving then.
pub fn leave() {
  keep()
  (@own, @opened) = (none, none)
}

// Leaves the trip in use, and gives what's kept of the one that takes its place.
pub fn change_to(seed: Seed) -> Progress? {
  leave()
  (era, found) = (trip_store.join_era(), trip_store.find(seed))
  @is_refused = false
  @opened = Opening { seed, at: Clock.now(), era, found }
  found?.progress
}

// Opening a link counts as driving to its place, so a further trip that's kept isn't shortened.
pub fn follow_link(seed: Seed, place: Progress) {
  claim before trip_store.offer(offered, made, _) { offered == seed and made == place }

  if edit @opened is some(opening) { opening.is_by_link = true }
  drive_to(seed, place)
  keep()
}

pub fn note(seed: Seed, made: Progress) {
  if @opened is not none { drive_to(seed, made) }
}

fn drive_to(seed: Seed, made: Progress) {
  if @own is none and trip_store.trips().first() is some(top) { @latest = top.driven }
  @own = Driven { seed, progress: made }
}

pub fn keep() {
  trip = @own else return

  // Once it has been forgotten or started again, only driving on brings it back.
  is_replaced = trip.cast_on is not none and trip_store.find(trip.seed)?.cast_on != trip.cast_on
  if is_replaced and not is_link_overwritten() { return }

  if not trip.is_dated { @latest = trip_store.date_drive(@latest) }
  @is_refused = not trip_store.offer(trip.seed, trip.progress, @latest)
  @own = Driven { ..trip, is_dated: true, cast_on: trip_store.find(trip.seed)?.cast_on }
}

// Follows a change to the store that this tab didn't make. Gives true if the trip in use has to be
// opened again, since it came from a store that a crash had set back.
pub fn catch_up() -> Bool {
  is_outdated = (@own is none and is_save_late()) or is_discard_late()
  if is_outdated { (@own, @opened) = (none, none) } else { stay_latest() }
  is_outdated
}

// With the clock put back, a late save may be dated after this tab's drive, though no tab has
// driven since.
fn stay_latest() {
  trip = @own else return
  if not is_just_opened() or trip_store.last_date() != @latest { return }
  rival = trip_store.trips().first_where(other => other.seed != trip.seed) else return
  if rival.driven >= @latest {
    (@latest, @own) = (rival.driven, Driven { ..trip, is_dated: false })
    keep()
  }
}

// Whether the trip that was taken up has since gone or got shorter, though no tab has discarded it.
fn is_discard_late() -> Bool {
  opening = @opened else return false
  taken_up = opening.found else return false
  not opening.is_by_link
    and is_same_era()
    and trip_store.find(opening.seed)?.progress.reaches(taken_up.progress) != true
}

fn is_same_era() -> Bool { @opened?.era is some(era) and trip_store.era() == era }

// A link's place is kept at once, so after a crash a late save or discard is put back over it.
fn is_link_overwritten() -> Bool { @opened?.is_by_link == true and is_same_era() }

// After a crash, the browser's last saves come back a moment after the page has opened. Unlike
// another tab's, they're dated before that, or else after any date that a running tab has given.
fn is_save_late() -> Bool {
  opening = @opened else return false
  found = trip_store.find(opening.seed) else return false
  is_just_opened()
    and opening.found?.driven != found.driven
    and (found.driven < opening.at
      or (trip_store.last_date() is some(date) and found.driven > date))
}

fn is_just_opened() -> Bool { @opened?.at.is_within_last(10s, Clock.now()) == true }
