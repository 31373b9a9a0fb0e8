// Helpers for tests that compare a pixel with a color.
import test_tabs { TestColor }

// Light and shade leave wool with between these percents of its own brightness.
const dimmest = 65
const brightest = 118

// A color's red, green and blue. The page has dye.levels, which this is kept apart from.
pub fn levels_of(color: u32) -> List<Int> { [16, 8, 0].map(shift => Int((color >> shift) & 0xff)) }

fn levels_in(seen: TestColor) -> List<Int> { [seen.r, seen.g, seen.b] }

fn percent_lit(seen: TestColor, color: u32) -> Int {
  levels_in(seen).sum() * 100 / levels_of(color).sum()
}

// How far each of a pixel's levels is from the color's, in this much light.
fn errors(seen: TestColor, color: u32, percent: Int, most: Int = Int.max_value()) -> List<Int> {
  (got, own) = (levels_in(seen), levels_of(color))
  List.filled_by(3, k => (got[k] - min(own[k] * percent / 100, most)).abs())
}

// Whether a pixel is this color, allowing for light and shade.
pub fn is_shade_of(seen: TestColor, color: u32) -> Bool {
  percent = percent_lit(seen, color)
  dimmest <= percent <= brightest and errors(seen, color, percent).all(error => error <= 9)
}

// How far a pixel is from a color, allowing for light and shade.
pub fn difference(seen: TestColor, color: u32) -> Int {
  errors(seen, color, percent_lit(seen, color).clamp(dimmest, brightest)).sum()
}

// Whether a pixel is this color on top of a stitch, where the light may be more than a screen has.
pub fn looks_like(seen: TestColor, color: u32) -> Bool {
  List
    .filled_by(36, k => 80 + k)
    .any(percent => errors(seen, color, percent, most: 255).all(error => error <= 5))
}

// From far away a pixel blends a few stitches, so its color is somewhere among theirs.
pub fn is_among(seen: TestColor, colors: [u32]) -> Bool {
  (got, others) = (levels_in(seen), colors.map(levels_of))
  [0, 1, 2].all(
    k => others.any(other => other[k] - 10 <= got[k])
      and others.any(other => got[k] <= other[k] + 3)
  )
}
