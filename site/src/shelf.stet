// The trips in the browser's storage, which all its tabs share. Each has a key of its own, so
// nothing that's done to one can cost another.
import page { StorageArea }
import ./kept { Kept }
import ./progress { Progress }
import ./seeds { Seed }

// This is the area that outlasts a crash.
const area = StorageArea.unsent

// Nothing is put back in this one after a crash, so whatever changes here is a running tab's doing.
const notes = StorageArea.local
const era_key = "era"

pub fn find(seed: Seed) -> Kept? { read_key(kept.key_of(seed)) }

// The most recently driven is first.
pub fn trips() -> List<Kept> {
  kept.latest_first(Storage.keys(area).filter_map(key => read_key(key)))
}

fn read_key(key: Str) -> Kept? { kept.parse(key, try Storage.get(area, key)) }

// Keeps a trip, unless a further one is kept. Gives false if the browser refuses.
pub fn offer(seed: Seed, made: Progress, driven: Moment) -> Bool {
  // What's written is at least as far on as what was there a moment before.
  claim before write(trip) {
    trip.seed == seed
      and last find(seed) returned stored
      and (if stored is some(was) {
        trip.progress.courses >= was.progress.courses
          and (trip.progress.is_finished or not was.progress.is_finished)
      })
  }

  claim before Storage.set(_, key, record) { key == kept.key_of(seed) and record is not none }

  found = find(seed)
  merged = kept.merge(found, seed, made, driven)
  found == merged or write(merged)
}

fn write(trip: Kept) -> Bool { Storage.set(area, kept.key_of(trip.seed), trip.record()) }

// An era lasts until a trip is next discarded. So if a trip goes and the era doesn't, it was
// discarded before a crash, and the browser has only now caught up.
pub fn era() -> Text? { Storage.get(notes, era_key) }

// Gives the era, and begins one if need be. There's none if the browser refuses.
pub fn join_era() -> Text? {
  claim before Storage.set(changed, _, _) { changed != area }

  if era() is none { _ = Storage.set(notes, era_key, page.uuid()) }
  era()
}

// A browser that won't remove a key has none to remove.
pub fn discard(seed: Seed) {
  claim before Storage.set(changed, key, _) { changed != area or key == kept.key_of(seed) }

  // No tab may see the trip go before the era has.
  _ = Storage.set(notes, era_key, none)
  _ = Storage.set(area, kept.key_of(seed), none)
}
