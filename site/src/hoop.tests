import test_tabs
import ./looking { is_paper }
import ./shadowing { Shadowed }

// The first and the last pixel of a line that are covered, looking at every other one.
fn span(length: Int, is_covered: fn(Int) -> Bool) -> (Int, Int) {
  line = List.filled_by(length / 2, k => k * 2)
  first = line.first_where(at => is_covered(at)) else panic("there's only paper")
  (first, line.last_where(at => is_covered(at)) else first)
}

test "an upright phone has a hoop over 240 pixels across, above land that's over 250 high"
    with test_tabs {
  set_time_limit(5m)
  var page = Shadowed(7)
  page.resize(390, 800)
  page.ride(60)
  (land_top, land_bottom) = span(page.size.y.to_int_clamped(), y => not is_paper(page.tab, 4, y))
  expect land_bottom - land_top >= 250

  (left, right) = span(390, x => not is_paper(page.tab, x, land_top / 2))
  expect right - left >= 240 and 0 < left and right < 386
  (top, bottom) = span(land_top, y => not is_paper(page.tab, 180, y))
  expect bottom - top >= 240 and 0 < top and bottom < land_top - 2
}
