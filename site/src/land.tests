test "the whole trip's edge is the sweater's yarn, six courses to a stitch" {
  design = Sweater(3)
  var land = Land(design)
  land.knit_to(Int.max_value(), Scenery(design, 3))

  expected = design.stitches[..960].flat_map(wool => List.filled(6, wool.color))
  expect land.courses.map(line => line.stitches[0].color) == expected
}

test "the land is the same however it's hurried, and an earlier goal undoes nothing" (
  goals: List<i8>,
) {
  design = Sweater(3)
  picture = Scenery(design, 3)
  var in_stages = Land(design), at_once = Land(design)
  for goal in goals { in_stages.knit_to(goal, picture) }

  at_once.knit_to(goals.max() else 0, picture)
  expect in_stages == at_once
}
