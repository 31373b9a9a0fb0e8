test "at every stage of the fold, a place is found on the strip that's drawn there" {
  (anchor, strip) = (each(0..strip_count), each(0..strip_count))
  for twentieths in 0..=20 {
    laid_out = Fold { amount: F32(twentieths) / 20, anchor }
    for inside in [vec2(2, 5), vec2(400, 40), vec2(strip_width - 2, land_height - 5)] {
      place = inside + vec2(F32(strip) * strip_width, 0)
      expect laid_out.along_ribbon(place + laid_out.shift(strip)).is_near(place.x, 0.01)
    }
  }
}
