// Puts this tab's trip on the shelf as it goes.
import ./progress { Progress }
import ./seeds { Seed }
import ./shelf

data Driven { seed: Seed, progress: Progress, at: Moment }

// Where this tab has driven the trip in use to, if it has driven it at all.
var own: Driven? = none
pub var is_refused = false

// The latest that any trip is known to have been driven. The clock may since have been put back.
var latest = Moment.epoch()

task keep_every_second {
  loop {
    await sleep(1s)
    keep()
  }
}

task keep_when_hidden {
  loop {
    await Window.wait_for(["visibilitychange", "pagehide"])
    keep()
  }
}

pub fn note(seed: Seed, made: Progress) {
  if @own is none and shelf.trips().first() is some(top) { @latest = top.driven }
  @latest = max(Clock.now(), @latest + 1ms)
  @own = Driven { seed, progress: made, at: @latest }
}

pub fn keep() {
  trip = @own else return
  @is_refused = not shelf.offer(trip.seed, trip.progress, trip.at)
}

// Keeps the trip in use for the last time, before another takes its place.
pub fn put_away() {
  keep()
  (@own, @is_refused) = (none, false)
}
