test "snow falls over the white dots, and nothing moves over bare paper" {
  var trip = World(1), flakes = 0
  trip.is_hurrying = true
  for _ in 0..100 {
    trip.step(1.0)
    seen = Camera2d { top_left: vec2(trip.edge() - 100, 0), size: vec2(160, 80) }
    for patch in collage(trip, seen, 1).patches {
      expect patch.center.x < trip.edge() + 2
      if patch.color != shading.srgb(Wool.white.color) { continue }

      // Seed 1 has its dots in rows 17 and 18, and the wind blows flakes back a little.
      expect 16.8 < patch.center.x / course_width / 144 < 19
      flakes += 1
    }
  }

  expect flakes > 100
}
