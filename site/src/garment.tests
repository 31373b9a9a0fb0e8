import ./yarn { trip_stitches }

test "all trip long, the strand leaves from a stitch that's drawn, and the last one has gone" {
  design = Sweater(1)
  var yarn = Yarn(design)
  for _ in 0..trip_stitches {
    last_end = loose_end(yarn)
    yarn.pull()
    drawn = Garment(design, yarn, Vec2.zero())
    expect drawn.color_at(loose_end(yarn), 0.01)?.a == 1.0
    expect drawn.color_at(last_end + vec2(0.03, 0), 0.01) is none
  }
}
