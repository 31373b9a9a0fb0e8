// The sweater as it was before it snagged, which a seed designs.
import random
import ./country { Country }
import ./seeds { Seed }
import ./wool { Wool }

pub const row_count = 42
pub const row_stitches = 24
pub const stitch_count = row_count * row_stitches
pub const collar_row = row_count - Country.sea.rows

const always_visited: List<Country> = [:wheat, :mountains, :snowfall]

const sometimes_visited: List<Country> = [
  :pasture, :forest, :moor, :orchard, :lakes, :night, :tulips, :woods,
]

// Rows count up from the hem, and `end_row` is the first one above the stripe.
pub data Stripe { country: Country, wool: Wool, first_row: Int, end_row: Int }

pub fn Stripe.has_row(self, row: Int) -> Bool { @first_row <= row < @end_row }

// Each stripe has some rows, and starts where the one below it ends.
spec fn are_stacked(stripes: [Stripe]) -> Bool {
  every k, stripe in stripes {
    0 <= stripe.first_row < stripe.end_row
      and stripe.first_row == (if k == 0 { 0 } else { stripes[k - 1].end_row })
      and every below in 0..k { stripes[below].end_row <= stripe.first_row }
  }
}

spec fn run_from_hem_to_collar(stripes: [Stripe]) -> Bool {
  stripes.first()?.country == :ploughland
    and stripes.last() is some(collar)
    and (collar.country, collar.first_row, collar.end_row) == (:sea, collar_row, row_count)
}

spec fn have_own_wools(stripes: [Stripe]) -> Bool {
  every stripe in stripes { stripe.country.wools().has(stripe.wool) }
}

// Both lists are in the order of unravelling, from the hem to the collar.
pub type Sweater { pub readonly stripes: List<Stripe>, pub readonly stitches: List<Wool> }
  claim @stitches.size == stitch_count
  // The stripes run from a ribbed hem to the collar, with no gap and no overlap.
  claim are_stacked(@stripes) and run_from_hem_to_collar(@stripes)
  // A stripe is knitted only from its own country's wools.
  claim have_own_wools(@stripes)
  claim every stitch, wool in @stitches {
    every stripe in @stripes {
      if stripe.has_row(stitch / row_stitches) {
        wool == stripe.wool or wool == stripe.country.contrast
      }
    }
  }

pub fn Sweater.new(seed: Seed) -> Sweater {
  stripes = choose_stripes(seed)
  Sweater { stripes, stitches: List.filled_by(stitch_count, stitch => wool_of(stripes, stitch)) }
}

pub fn Sweater.stripe_at(self, row: Int) -> Stripe {
  claim @stripes.has(result) and (row < 0 or result.has_row(row))
  claim every stripe in @stripes {
    if stripe.has_row(row) { stripe == result }
  }

  find_stripe(@stripes, row)
}

pub fn Sweater.is_purl(self, row: Int, column: Int) -> Bool {
  stripe = @stripe_at(row)
  stripe.country.is_purl(row - stripe.first_row, column)
}

// The row and column of a stitch. The yarn runs to the right along one row, and back along the
// next.
pub fn place_of(stitch: Int) -> (Int, Int) {
  (row, along) = (stitch / row_stitches, stitch % row_stitches)
  (row, if row % 2 == 0 { along } else { row_stitches - 1 - along })
}

fn find_stripe(stripes: [Stripe], row: Int) -> Stripe {
  stripes.first_where(stripe => row < stripe.end_row) else panic("the row is above the collar")
}

fn wool_of(stripes: [Stripe], stitch: Int) -> Wool {
  (row, column) = place_of(stitch)
  stripe = find_stripe(stripes, row)
  if stripe.country.is_contrast(row - stripe.first_row, column) {
    stripe.country.contrast
  } else {
    stripe.wool
  }
}

// Every sweater has a ribbed hem and a collar. The dunes take up the rows that nothing else fits.
fn choose_stripes(seed: Seed) -> List<Stripe> {
  claim are_stacked(result) and have_own_wools(result) and run_from_hem_to_collar(result)

  var rng = random.new(seed), stripes = List<Stripe>()
  countries = always_visited + rng.sample(sometimes_visited, 7)
  add_stripe(edit stripes, edit rng, :ploughland, Country.ploughland.rows)
  while next_country(stripes, countries, edit rng) is some(country) {
    add_stripe(edit stripes, edit rng, country, country.rows)
  }

  add_stripe(edit stripes, edit rng, :dunes, collar_row - rows_in(stripes))
  add_stripe(edit stripes, edit rng, :sea, Country.sea.rows)
  stripes
}

// Picks one of the least visited countries that still fit, other than the last four.
fn next_country(stripes: [Stripe], countries: [Country], edit rng: random.Rng) -> Country? {
  claim if result is some(next) { rows_in(stripes) + next.rows < collar_row }

  recent = stripes[max(stripes.size - 4, 0)..].map(stripe => stripe.country)
  var choices = countries.filter(
    country => rows_in(stripes) + country.rows < collar_row and not recent.has(country)
  )
  rng.shuffle(edit choices)
  choices.min_by(country => stripes.count(stripe => stripe.country == country))
}

fn add_stripe(edit stripes: List<Stripe>, edit rng: random.Rng, country: Country, rows: Int) {
  proved require rows > 0 and are_stacked(stripes) and have_own_wools(stripes)
  claim are_stacked(stripes) and have_own_wools(stripes)
  claim stripes.last() is some(added)
    and stripes == old stripes + [added]
    and added.country == country
    and added.first_row == rows_in(old stripes)
    and added.end_row == added.first_row + rows

  wool = rng.choice(country.wools()) else panic("every country has a wool")
  first_row = rows_in(stripes)
  stripes.push(Stripe { country, wool, first_row, end_row: first_row + rows })
}

fn rows_in(stripes: [Stripe]) -> Int { stripes.last()?.end_row else 0 }
