test "at every stage of the fold, a place is found on the strip that's drawn there" {
  shape = each(Shape.wide, Shape.tall)
  strip_width = shape.strip_width()
  (anchor, strip) = (each(0..shape.strip_count), each(0..shape.strip_count))
  for twentieths in 0..=20 {
    laid_out = Fold { shape, amount: F32(twentieths) / 20, anchor }
    for inside in [
      vec2(2, 5),
      vec2(strip_width / 2 + 16, 40),
      vec2(strip_width - 2, land_height - 5),
    ] {
      place = inside + vec2(F32(strip) * strip_width, 0)
      expect laid_out.along_ribbon(place + laid_out.shift(strip)).is_near(place.x, 0.01)
    }
  }
}
