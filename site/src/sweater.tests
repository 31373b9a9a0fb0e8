import ./seeds { seed_count }

// A stripe as a knitter would chart it, with its top row first.
fn chart_of(sweater: Sweater, country: Country) -> List<Text> {
  stripe = sweater.stripes.first_where(other => other.country == country) else panic("no stripe")
  var rows = List.filled(row_count, List.filled(row_stitches, "."))
  for stitch, wool in sweater.stitches {
    (row, column) = place_of(stitch)
    if wool != stripe.wool { rows[row][column] = "#" }
  }

  rows[stripe.first_row..stripe.end_row].map(row => row.join("")).reversed()
}

test "the stripes run from a ribbed hem to the collar, with no gap" (seed: Seed) {
  stripes = Sweater(seed).stripes
  expect stripes[0].country == :ploughland and stripes[0].first_row == 0
  expect stripes.last()?.country == :sea and stripes.last()?.end_row == row_count
  for k in 1..stripes.size {
    expect stripes[k - 1].end_row == stripes[k].first_row < stripes[k].end_row
    expect stripes[k - 1].country != stripes[k].country
  }
}

test "every trip has wheat, mountains and snow" (seed: Seed) {
  countries = Sweater(seed).stripes.map(stripe => stripe.country)
  expect countries.has(:wheat) and countries.has(:mountains) and countries.has(:snowfall)
}

test "a seed always makes the same sweater" { expect Sweater(7) == Sweater(7) }

// Sweaters that look alike have the same fingerprint, so different ones show that they differ.
fn fingerprint(sweater: Sweater) -> u64 {
  var hash: u64 = 0
  for stitch in 0..stitch_count by 5 {
    hash = hash *% 1_099_511_628_211 +% u64(sweater.stitches[stitch].color)
  }

  hash
}

test "every seed makes its own sweater, with wheat, mountains and snow" {
  set_time_limit(10m)
  var seen = Map<u64, Int>()
  for seed in 0..seed_count {
    sweater = Sweater(seed)
    expect seen.get_or_insert(fingerprint(sweater), seed) == seed
    for country in [Country.wheat, :mountains, :snowfall] {
      expect sweater.stripes.any(stripe => stripe.country == country)
    }
  }
}

test "mountains are a zigzag, and snow is a row of dots" (seed: Seed) {
  expect chart_of(Sweater(seed), :mountains) == [
    "...#.....#.....#.....#..",
    "..#.#...#.#...#.#...#.#.",
    ".#...#.#...#.#...#.#...#",
    "#.....#.....#.....#.....",
  ]
  expect chart_of(Sweater(seed), :snowfall) == [
    "........................",
    ".##..##..##..##..##..##.",
    ".##..##..##..##..##..##.",
    "........................",
  ]
}

test "each stitch is next to the one that unravels before it" {
  for stitch in 1..stitch_count {
    (before, after) = (place_of(stitch - 1), place_of(stitch))
    expect (after.0 - before.0).abs() + (after.1 - before.1).abs() == 1
  }
}
