// Saves this tab's trip in the store as it goes. recovery.stet says what a crash does to that.
import ./progress { Progress }
import ./recovery { Opening }
import ./seeds { Seed }
import ./trip_store

// Each step of the bus makes a new one. Saving it gives it a `date`, which it keeps even if it has
// to wait for room, and the `cast_on` of the record that it was offered to.
data Drive { progress: Progress, date: Moment? = none, cast_on: Moment? = none }

// There's no `drive` until this tab has driven the trip, so just looking at one saves nothing.
data InUse { opening: Opening, drive: Drive? = none }

// This is none from when a trip is left until the next is opened.
var in_use: InUse? = none
pub var is_refused = false

// The latest date that this tab has seen in the store. Its next drive is dated after that.
var latest_seen = Moment.epoch()

// This goes on in a pause. The browser may have room by then, or a tab that saved at the same
// instant may have written a shorter trip over this one.
task save_every_second {
  loop {
    await sleep(1s)
    save()
  }
}

task save_when_hidden {
  loop {
    await Window.wait_for(["visibilitychange"])
    save()
  }
}

// Saves the trip in use for the last time.
pub fn leave() {
  save()
  @in_use = none
}

// Leaves the trip in use, and gives what was kept of the one that takes its place.
pub fn change_to(seed: Seed, linked: Progress?) -> Progress? {
  leave()
  open(seed, linked)
}

// Opening a link counts as driving to its place, so a further trip that's kept isn't shortened.
fn open(seed: Seed, linked: Progress?) -> Progress? {
  claim before trip_store.offer(offered, made, _) { offered == seed and made == linked }

  opening = Opening(seed, is_by_link: linked is not none)
  found = opening.found?.progress
  (@in_use, @is_refused) = (InUse { opening }, false)
  if linked is some(place) {
    drive_to(place)
    save()
  }

  found
}

// A page that has been left may still get a frame, then or as it comes back, but nobody is driving.
pub fn drive_to(made: Progress) {
  if edit @in_use is some(trip) {
    if trip.drive is none and trip_store.trips().first() is some(top) { @latest_seen = top.driven }
    trip.drive = Drive { progress: made }
  }
}

pub fn save() {
  edit trip = @in_use else return
  edit drive = trip.drive else return

  // Once it has been forgotten or started again, only driving on brings it back.
  if drive.cast_on is some(cast_on) and trip.opening.is_discarded(cast_on) { return }

  date = drive.date else trip_store.date_drive(@latest_seen)
  (drive.date, @latest_seen) = (date, date)
  @is_refused = not trip_store.offer(trip.opening.seed, drive.progress, date)
  drive.cast_on = trip_store.find(trip.opening.seed)?.cast_on
}

// Follows a change to the store that this tab didn't make. Gives true if the trip in use has to be
// opened again, and then drops it unsaved.
pub fn catch_up() -> Bool {
  trip = @in_use else return false
  repair = trip.opening.repair(trip.drive is not none, @latest_seen) else return false
  match repair {
    :reopen => @in_use = none
    :date_after(date) => date_again(date)
  }

  repair is :reopen
}

fn date_again(after: Moment) {
  @latest_seen = after
  if edit @in_use is some(trip) and edit trip.drive is some(drive) { drive.date = none }
  save()
}
