// What a crash does to the store, and how a tab tells that from another tab's doing.
//
// A crash sets the storage back to what had reached the disk, which may be a minute old, and the
// next page opens its trip from that. A moment later, Stet puts back each record that had changed
// in that minute, over whatever the page has written since. So a save or a discard can come *late*.
//
// The page hears of it just as it hears of another tab's, but the two need opposite answers.
// Another tab never moves this bus, and its discard stands. What comes late was done before this
// trip was opened, so the page has to end up as if it had known:
//
// - A trip that was taken up from a stale record is opened again.
// - A link's trip stays at its place, and is saved again over what came late.
// - This tab's drive is dated again, if a late save of another seed would be listed before it.
//
// The store's markers tell the two apart, since only a running tab changes them. One that discards
// a trip ends the era, and one that saves a drive marks its date.
import ./records { Kept }
import ./seeds { Seed }
import ./trip_store

// A late save is looked for only this long after a trip is opened, which leaves a slow browser
// plenty of time. It's known by its date alone, and that can mislead: a running tab's drive has an
// old date too, if it has had to wait for room. The era needs no such limit.
const late_save_time = 10s

// How things stood when a tab opened its trip. `found` is what was kept of it then.
pub type Opening {
  pub readonly seed: Seed,
  pub readonly found: Kept?,
  at: Moment,
  era: Text?,
  is_by_link: Bool,
}

pub fn Opening.new(seed: Seed, is_by_link: Bool) -> Opening {
  claim result.seed == seed

  (era, found) = (trip_store.join_era(), trip_store.find(seed))
  Opening { seed, found, at: Clock.now(), era, is_by_link }
}

pub type Repair = reopen | date_after(Moment)

// What a change that this tab didn't make calls for, which is nothing unless it came late.
pub fn Opening.repair(self, has_driven: Bool, latest_seen: Moment) -> Repair? {
  if not @is_by_link and @has_late_discard() { return :reopen }

  // Once the bus has moved, a late save of its own seed is merged as any other tab's would be.
  if has_driven {
    :date_after(try @late_save_ahead_of(latest_seen))
  } else if @has_late_save() {
    :reopen
  } else {
    none
  }
}

// Whether the record that this tab saved to has been discarded for good. A link's trip is saved at
// once, so it may only have been written over by what came late.
pub fn Opening.is_discarded(self, cast_on: Moment) -> Bool {
  trip_store.find(@seed)?.cast_on != cast_on and not (@is_by_link and @is_same_era())
}

fn Opening.is_same_era(self) -> Bool { @era is some(era) and trip_store.era() == era }

fn Opening.is_recent(self) -> Bool { @at.is_within_last(late_save_time, Clock.now()) }

// The trip that was found has gone or got shorter, though no running tab has discarded anything.
fn Opening.has_late_discard(self) -> Bool {
  taken_up = @found else return false
  @is_same_era() and trip_store.find(@seed)?.progress.reaches(taken_up.progress) != true
}

// The record has a date that no running tab has just given. That's one from before the opening, or
// if the clock has been put back, one after the last that's marked.
fn Opening.has_late_save(self) -> Bool {
  stored = trip_store.find(@seed) else return false
  @is_recent()
    and @found?.driven != stored.driven
    and (stored.driven < @at or (trip_store.last_date() is some(date) and stored.driven > date))
}

// The date of another seed's save that isn't before this tab's, though no running tab has driven
// since. That too takes a clock that has been put back.
fn Opening.late_save_ahead_of(self, latest_seen: Moment) -> Moment? {
  if not @is_recent() or trip_store.last_date() != latest_seen { return none }
  rival = try trip_store.trips().first_where(other => other.seed != @seed)
  if rival.driven >= latest_seen { rival.driven } else { none }
}
