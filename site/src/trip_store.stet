// The trips in the browser's storage, which all its tabs share. Each has a key of its own, so
// nothing that's done to one can cost another.
import page { StorageArea }
import ./progress { Progress }
import ./records { Kept }
import ./seeds { Seed }

// This is the area that outlasts a crash.
const area = StorageArea.unsent

// Two markers are kept beside the trips: the era, and the date of the last drive. Nothing is put
// back in their area after a crash, which recovery.stet relies on.
const markers = StorageArea.local
const era_key = "era"
const date_key = "driven"

pub fn find(seed: Seed) -> Kept? { read_key(records.key_of(seed)) }

// The most recently driven is first.
pub fn trips() -> List<Kept> {
  records.latest_first(Storage.keys(area).filter_map(key => read_key(key)))
}

fn read_key(key: Str) -> Kept? { records.parse(key, try Storage.get(area, key)) }

// Keeps a trip, unless a further one is kept. Gives false if the browser refuses.
pub fn offer(seed: Seed, made: Progress, driven: Moment) -> Bool {
  // What's written is at least as far on as what was there a moment before.
  claim before write(trip) {
    trip.seed == seed
      and last find(seed) returned stored
      and (if stored is some(was) {
        trip.progress.courses >= was.progress.courses
          and (trip.progress.is_finished or not was.progress.is_finished)
      })
  }

  claim before Storage.set(_, key, record) { key == records.key_of(seed) and record is not none }

  found = find(seed)
  merged = records.merge(found, seed, made, driven)
  found == merged or write(merged)
}

fn write(trip: Kept) -> Bool { Storage.set(area, records.key_of(trip.seed), trip.record()) }

// The date that a running tab last gave to a drive.
pub fn last_date() -> Moment? {
  Moment.checked_from_micros(try Storage.get(markers, date_key)?.to_int())
}

// No date comes after the last one that there is, in some 18,000 years.
spec fn is_after(date: Moment, other: Moment) -> Bool { date > other or date.micros() == 1 << 59 }

// Dates a drive. That's now, unless the clock has been put back behind an earlier one of any tab's.
pub fn date_drive(after: Moment) -> Moment {
  claim is_after(result, after)
  claim last last_date() returned noted and (if noted is some(date) { is_after(result, date) })
  claim before Storage.set(changed, _, _) { changed != area }

  // Reading every trip is slow, but the browser may have no room for the marker.
  latest = last_date() else trips().first()?.driven else after
  date = max(Clock.now(), max(latest, after) + 1ms)
  _ = Storage.set(markers, date_key, "{date.micros()}")
  date
}

// An era lasts until a running tab next discards a trip.
pub fn era() -> Text? { Storage.get(markers, era_key) }

// Gives the era, and begins one if need be. There's none if the browser refuses.
pub fn join_era() -> Text? {
  claim before Storage.set(changed, _, _) { changed != area }

  if era() is none { _ = Storage.set(markers, era_key, page.uuid()) }
  era()
}

// A browser that won't remove a key has none to remove.
pub fn discard(seed: Seed) {
  claim before Storage.set(changed, key, _) { changed != area or key == records.key_of(seed) }

  // No tab may see the trip go before the era has.
  _ = Storage.set(markers, era_key, none)
  _ = Storage.set(area, records.key_of(seed), none)
}
