// The words under the picture.
import ./course
import ./ending
import ./land { trip_courses }
import ./region { Region }
import ./sweater { Stripe, row_stitches }
import ./world { World }

pub data Caption { now: Text, next: Text }

// Whether the bus is on its way, and the newest course is from this stripe of the sweater.
spec fn is_on_needles(trip: World, stripe: Stripe) -> Bool {
  trip.stopped_for is none
    and trip.land.courses.size > 0
    and stripe.has_row((trip.land.courses.size - 1) / course.courses_per_stitch / row_stitches)
}

pub fn caption(trip: World) -> Caption {
  // It names the stripe that's being knitted and its country, and then those that come next.
  claim every stripe in trip.design.stripes {
    if is_on_needles(trip, stripe) {
      result.now.starts_with(
        "The {stripe.wool.name} {stripe.country.pattern} unrolls as {stripe.country.title}"
      )
    }
  }

  claim every k, next in trip.design.stripes {
    if k > 0 and is_on_needles(trip, trip.design.stripes[k - 1]) {
      result.next.starts_with(
        "Next, the {next.wool.name} {next.country.pattern}: {next.country.title}."
      )
    }
  }

  knitted = trip.land.courses.size
  if knitted == 0 {
    return Caption {
      now: "A loop of hem has caught on the shelter.",
      next: "It's a very good book.",
    }
  }

  if trip.stopped_for is some(time) {
    return Caption {
      now: ending.beat_at(time).words,
      next: if trip.is_over() { summary(trip) } else { "" },
    }
  }

  here = trip.scenery.region_at(knitted - 1)
  village = trip.scenery.villages.first_where(other => other.start < knitted <= other.end)
  passing = village.map(found => ", at {found.name}") else ""
  Caption {
    now: "The {stripe_name(here)} unrolls as {here.country.title}{passing}.",
    next: outlook(trip, knitted),
  }
}

fn outlook(trip: World, knitted: Int) -> Text {
  to_go = "{time_to_go(trip.minutes_to_go())}."
  next = trip.scenery.regions.first_where(place => place.start >= knitted) else return to_go
  "Next, the {stripe_name(next)}: {next.country.title}. {to_go}"
}

pub fn time_to_go(minutes: Int) -> Text { "{minutes.with_noun("minute", "minutes")} to go" }

fn summary(trip: World) -> Text {
  stitches = (trip_courses * course.height).with_commas()
  "{stitches} stitches, {trip.scenery.villages.size} villages and one thread. Tap the blanket to visit a place."
}

fn stripe_name(place: Region) -> Text { "{place.wool.name} {place.country.pattern}" }
