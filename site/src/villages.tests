import ./land { trip_courses }
import ./scenery { Scenery }
import ./seeds { Seed }
import ./sweater { Sweater }

test "every name can be knitted, and fits under its village" {
  for name in names { expect lettering.name_tape(name).width() <= breadth }
}

test "no two villages share a name, and the road ends at Castoff" (seed: Seed) {
  villages = Scenery(Sweater(seed), seed).villages
  expect Set.of(villages.map(village => village.name)).size == villages.size > 7
  expect villages.last()?.name == "Castoff" and villages.last()?.end == trip_courses
}

test "no village is split between two strips of the wide blanket" (seed: Seed) {
  strip_courses = Shape.wide.strip_courses()
  for village in Scenery(Sweater(seed), seed).villages {
    expect village.start / strip_courses == (village.end - 1) / strip_courses
  }
}
