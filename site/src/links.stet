// The form of the page's address. It names a trip, as in "/?seed=4242", and a link also names a
// place on that, as in "/?seed=4242&at=3000".
import router
import ./land { trip_courses }
import ./seeds { Seed }
import ./world { World }

// The number of courses that have been knitted there.
pub type Place = Int where 1 <= it <= trip_courses

pub fn address_of(seed: Seed) -> Href { "/?seed={seed}" }

// The link to where a trip is, without the site's name.
pub fn link_to(trip: World) -> Text {
  spec courses = trip.land.courses.size
  claim if courses == 0 { result == "/?seed={trip.seed}" }
  claim if courses > 0 { result == "/?seed={trip.seed}&at={courses}" }

  address = address_of(trip.seed)
  if Place.of(trip.land.courses.size) is some(place) { "{address}&at={place}" } else { "{address}" }
}

// What the page's address has for a place, which may not be a usable one.
pub live written_place = router.query("at")

// A number that's past the sea means the sea, even if it's too long for an Int.
pub fn parse_place(text: Str) -> Place? {
  spec number = parsed_int(text) else 0
  claim (result is none) == (number < 1)
  claim if result is some(place) { place == min(number, trip_courses) }

  digits = text.bytes[Int(text.starts_with("+"))..]
  if not digits.all(digit => digit.is_digit()) { return none }
  var courses = 0
  for k, digit in digits {
    invariant courses == min(value_of_digits(digits[..k], 10), trip_courses)

    courses = min(courses * 10 + Int(digit - '0'), trip_courses)
  }

  Place.of(courses)
}

// A friend's page reads the numbers that were written, and so has the sender's seed and courses.
pub proof fn reads_back(seed: Seed, place: Place) {
  claim seeds.parse("{seed}") == seed and parse_place("{place}") == place
}
