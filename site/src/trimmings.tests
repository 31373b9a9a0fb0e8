test "snow falls over the white dots, and nothing moves over bare paper" {
  var trip = World(1), flakes = 0
  trip.toggle_hurry()
  first_dot = trip.design.stitches.find(:white) else panic("no dots")
  for _ in 0..200 {
    trip.step(1.0)
    seen = Camera2d { top_left: vec2(trip.edge() - 100, 0), size: vec2(160, 80) }
    for patch in collage(trip, seen, 1).patches {
      expect patch.center.x < trip.edge() + 2
      if patch.color != shading.srgb(Wool.white.color) { continue }

      // The dots are two rows high, and the wind blows flakes back a little.
      expect -0.2 < patch.center.x / course_width / 144 - F32(first_dot / 24) < 2
      flakes += 1
    }
  }

  expect flakes > 100
}

test "a windmill's four sails turn about its cap" {
  var trip = World(1), before = Collage(), after = Collage()
  mill = Motif { chart: windmill, layer: :on(:middle), left: 10, top: 30, tint: 0 }
  for _ in 0..30 { trip.step(1.0) }

  trim(edit before, trip, mill, 1)
  trip.step(1.0)
  trim(edit after, trip, mill, 1)
  spars = after.patches.filter(patch => patch.material == :wood)
  expect spars.size == 4 and after.patches != before.patches
  expect spars.all(spar => (spar.center - vec2(11.6, 32)).length().is_near(3.8, 0.01))
}
