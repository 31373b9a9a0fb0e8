import test_tabs { css }
import ./looking { open_spare_tab }
import ./stocking { stock }

test "the drawer shows each stitch of seed 4242 once, and it's faded from the hem into the zigzag"
    with test_tabs {
  tab = open_spare_tab()
  stock(tab, 4242, 3228.9)
  tab.press("d")
  var fills = Map<Text, Text>(), drawn = 0
  for k in 1..=tab.count(css(".trip path")) {
    patch = css(".trip path:nth-of-type({k})")
    fill = tab.attribute(patch, "fill") else panic("a patch has no color")
    path = tab.attribute(patch, "d") else panic("a patch has no path")
    for shape in path.split('z') {
      if shape.is_empty() { continue }
      fills["{shape}z"] = fill
      drawn += 1
    }
  }

  // 3,229 courses have used 538 stitches, and 8 more are in the strand.
  (design, gone) = (Sweater(4242), 546)
  expect drawn == 1008 and fills.size == 1008 and design.stripe_at(gone / 24).country == :mountains
  for stitch, wool in design.stitches {
    (row, column) = place_of(stitch)
    stripe = design.stripe_at(row)
    color = if stitch < gone { dye.paler(wool.color, 58) } else { wool.color }
    expect fills.get(outline(stitch, stripe.country.is_purl(row - stripe.first_row, column)))
      == "rgb({color >> 16} {(color >> 8) & 0xff} {color & 0xff})"
  }
}

fn middle_of(row: Int, column: Int) -> List<Int> {
  point(row, column, 0.5, 0.5).split(',').list().filter_map(number => number.to_int())
}

test "its rows run up from the hem, and its columns from left to right" {
  for row in 1..sweater.row_count {
    for column in 1..row_stitches {
      expect middle_of(row, column)[0] > middle_of(row, column - 1)[0]
      expect middle_of(row, column)[1] < middle_of(row - 1, column)[1]
    }
  }
}
