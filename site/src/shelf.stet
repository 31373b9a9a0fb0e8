// The trips in the browser's storage, which all its tabs share. Each has a key of its own, so
// nothing that's done to one can cost another.
import page { StorageArea }
import ./kept { Kept }
import ./progress { Progress }
import ./seeds { Seed }

// This is the area that outlasts a crash.
const area = StorageArea.unsent

pub fn find(seed: Seed) -> Kept? { read_key(kept.key_of(seed)) }

// The most recently driven is first.
pub fn trips() -> List<Kept> {
  kept.latest_first(Storage.keys(area).filter_map(key => read_key(key)))
}

fn read_key(key: Str) -> Kept? { kept.parse(key, try Storage.get(area, key)) }

// Keeps a trip, unless a further one is kept. Gives false if the browser refuses.
pub fn offer(seed: Seed, made: Progress, driven: Moment) -> Bool {
  // What's written is at least as far on as what was there a moment before.
  claim before write(trip) {
    trip.seed == seed
      and last find(seed) returned stored
      and (if stored is some(was) {
        trip.progress.courses >= was.progress.courses
          and (trip.progress.is_finished or not was.progress.is_finished)
      })
  }

  claim before Storage.set(_, key, record) { key == kept.key_of(seed) and record is not none }

  found = find(seed)
  merged = kept.merge(found, seed, made, driven)
  found == merged or write(merged)
}

fn write(trip: Kept) -> Bool { Storage.set(area, kept.key_of(trip.seed), trip.record()) }

// A browser that won't remove a key has none to remove.
pub fn discard(seed: Seed) {
  claim before Storage.set(_, key, _) { key == kept.key_of(seed) }

  _ = Storage.set(area, kept.key_of(seed), none)
}
