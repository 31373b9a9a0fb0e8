import ./country { Country }
import ./course { knit, road_top }
import ./region { sky_of }

test "the whole trip's edge is the sweater's yarn, six courses to a stitch" {
  design = Sweater(3)
  var land = Land(design)
  land.knit_to(Int.max_value(), Scenery(design, 3))

  expected = design.stitches[..960].flat_map(wool => List.filled(6, wool.color))
  expect land.courses.map(line => line.stitches[0].color) == expected
}

test "the land is the same however it's hurried, and an earlier goal undoes nothing" (
  goals: List<i8>,
) {
  design = Sweater(3)
  picture = Scenery(design, 3)
  var in_stages = Land(design), at_once = Land(design)
  for goal in goals { in_stages.knit_to(goal, picture) }

  at_once.knit_to(goals.max() else 0, picture)
  expect in_stages == at_once
}

// Whether one color could be the other in more light or less, which moves its red, green and blue
// by much the same amount.
fn is_shade_of(color: u32, other: u32) -> Bool {
  moves =
    [0, 8, 16].map(shift => Int((color >> shift) & 0xff) - Int((other >> shift) & 0xff)).sorted()
  moves[2] - moves[0] < 45 and moves[1].abs() < 60
}

test "each row of the sweater has its country's sky, and its stripe's wool on the ground" {
  var visited = Set<Country>()
  for seed in 1..=3 {
    design = Sweater(seed)
    var land = Land(design)
    land.knit_to(trip_courses, Scenery(design, seed))
    for row in 0..40 {
      (stripe, courses) = (design.stripe_at(row), land.courses[row * 144..(row + 1) * 144])
      _ = visited.add(stripe.country)
      for line in courses {
        skies = Country.all.filter(other => line.stitches[2..5].has(knit(sky_of(other).overhead)))
        expect skies == [stripe.country]
      }

      // Water, snow and tulips leave the least of it.
      ground = courses.flat_map(line => line.stitches[road_top - 8..road_top])
      expect ground.count(stitch => is_shade_of(stitch.color, stripe.wool.color)) > ground.size / 5
    }
  }

  expect visited.size == Country.all.size
}
