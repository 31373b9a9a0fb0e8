// Where a kept trip has got to, in the words that are sewn beside its sweater in the drawer.
import ./country { Country }
import ./narration
import ./records { Kept }
import ./scenery { Scenery }
import ./sweater { Sweater }
import ./world

pub data Whereabouts { country: Country, village: Text?, to_go: Text }

pub fn Whereabouts.new(trip: Kept) -> Whereabouts {
  (route, knitted) =
    (Scenery(Sweater(trip.seed), trip.seed), world.courses_in(trip.progress.courses))
  minutes = world.minutes_from(trip.progress.courses, is_hurrying: false)
  Whereabouts {
    country: route.region_at(knitted - 1).country,
    village: route.villages.last_where(village => village.start < knitted)?.name,
    to_go: if trip.progress.is_finished {
      "Finished"
    } else if minutes == 0 {
      "At the sea"
    } else {
      narration.time_to_go(minutes)
    },
  }
}
