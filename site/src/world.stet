// Everything that changes as the journey goes on. It has nothing on the GPU, so it outlasts one
// that's lost.
import ./land { Land, trip_courses }
import ./layout { course_width }
import ./scenery { Scenery }
import ./sweater { Sweater }

const trip_seconds = 30.0 * 60.0

// `distance` is how far the bus has gone, in courses.
pub type World {
  pub readonly design: Sweater,
  pub readonly scenery: Scenery,
  pub readonly land: Land,
  pub readonly distance: F64 = 0.0,
}

pub fn World.new(seed: Int) -> World {
  design = Sweater(seed)
  World { design, scenery: Scenery(design, seed), land: Land(design) }
}

pub fn World.step(edit self, seconds: F64) {
  @distance = min(@distance + seconds * F64(trip_courses) / trip_seconds, F64(trip_courses))
  @land.knit_to(@distance.ceil().to_int_clamped(), @scenery)
}

// Where the needles are.
pub fn World.edge(self) -> F32 { F32(@distance) * course_width }
