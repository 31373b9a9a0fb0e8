// How far a trip has got. With its seed, that's enough to knit all of it again.
import ./land { trip_courses }

// The fraction of `courses` is how much of the last one shows.
pub data Progress { courses: F64, is_finished: Bool = false }
  where 0.0 < courses <= F64(trip_courses) and (not is_finished or courses == F64(trip_courses))

// Whether it has got at least as far as the other. A finished trip is furthest.
pub fn Progress.reaches(self, other: Progress) -> Bool {
  @is_finished or (not other.is_finished and @courses >= other.courses)
}
