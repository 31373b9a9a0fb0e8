// The record of a kept trip: what it holds, how it's written down, and which of two comes first.
import json { Json }
import ./progress { Progress }
import ./seeds { Seed }

pub const key_prefix = "trip/"

// Every record takes this much room from the start, so it can still grow once the storage is full.
const record_size = 176

// `cast_on` is when it was first kept, which tells it from an earlier trip that was discarded.
pub data Kept { seed: Seed, progress: Progress, cast_on: Moment, driven: Moment }
Kept is Json { is_saved = true }

pub fn key_of(seed: Seed) -> Text { "{key_prefix}{seed}" }

pub proof fn keys_differ(one: Seed, other: Seed) {
  claim one == other or key_of(one) != key_of(other)
}

pub fn Kept.record(self) -> Text { json.encode(self).pad_end(record_size) }

// Gives none for a record that's unreadable, impossible or under another seed's key.
pub fn parse(key: Str, record: Str) -> Kept? {
  trip = try json.try_decode<Kept>(record)
  if key_of(trip.seed) == key { trip } else { none }
}

// What to keep when a tab offers its trip, and the browser may have one for that seed already.
pub fn merge(stored: Kept?, seed: Seed, offered: Progress, driven: Moment) -> Kept {
  claim result.seed == seed and result.progress.reaches(offered) and result.driven >= driven
  claim result.progress == offered or result.progress == stored?.progress

  // No course is lost, and no ending.
  claim if stored is some(was) {
    result.progress.courses >= was.progress.courses
      and (result.progress.is_finished or not was.progress.is_finished)
  }

  before = stored else return Kept { seed, progress: offered, cast_on: driven, driven }
  further = if before.progress.reaches(offered) { before.progress } else { offered }
  Kept { seed, progress: further, cast_on: before.cast_on, driven: max(before.driven, driven) }
}

pub fn latest_first(take trips: List<Kept>) -> List<Kept> {
  claim is_permutation(result, old trips)
  claim every k in 1..result.size { result[k - 1].driven >= result[k].driven }

  trips.sort_by(trip => -trip.driven.micros())
  trips
}

pub fn latest_unfinished(trips: [Kept]) -> Kept? {
  claim (result is none) == trips.all(trip => trip.progress.is_finished)
  claim if result is some(chosen) {
    trips.has(chosen)
      and not chosen.progress.is_finished
      and every other in trips { other.progress.is_finished or other.driven <= chosen.driven }
  }

  trips.filter(trip => not trip.progress.is_finished).max_by(trip => trip.driven)
}
