// The sweater as it was before it snagged, which a seed designs.
import random
import ./country { Country }
import ./wool { Wool }

pub const row_count = 42
pub const row_stitches = 24
pub const stitch_count = row_count * row_stitches
pub const collar_row = row_count - Country.sea.rows

const always_visited: List<Country> = [:wheat, :mountains, :snowfall]

const sometimes_visited: List<Country> = [
  :pasture, :forest, :moor, :orchard, :lakes, :night, :tulips, :woods,
]

// Rows count up from the hem, and `end_row` is the first one above the stripe.
pub data Stripe { country: Country, wool: Wool, first_row: Int, end_row: Int }

// Both lists are in the order of unravelling, from the hem to the collar.
pub type Sweater { pub readonly stripes: List<Stripe>, pub readonly stitches: List<Wool> }
  claim @stitches.size == stitch_count

pub fn Sweater.new(seed: Int) -> Sweater {
  stripes = choose_stripes(seed)
  Sweater { stripes, stitches: List.filled_by(stitch_count, stitch => wool_of(stripes, stitch)) }
}

pub fn Sweater.stripe_at(self, row: Int) -> Stripe { find_stripe(@stripes, row) }

// The row and column of a stitch. The yarn runs to the right along one row, and back along the
// next.
pub fn place_of(stitch: Int) -> (Int, Int) {
  (row, along) = (stitch / row_stitches, stitch % row_stitches)
  (row, if row % 2 == 0 { along } else { row_stitches - 1 - along })
}

fn find_stripe(stripes: [Stripe], row: Int) -> Stripe {
  stripes.first_where(stripe => row < stripe.end_row) else panic("the row is above the collar")
}

fn wool_of(stripes: [Stripe], stitch: Int) -> Wool {
  (row, column) = place_of(stitch)
  stripe = find_stripe(stripes, row)
  if stripe.country.is_contrast(row - stripe.first_row, column) {
    stripe.country.contrast
  } else {
    stripe.wool
  }
}

// Every sweater has a ribbed hem and a collar. The dunes take up the rows that nothing else fits.
fn choose_stripes(seed: Int) -> List<Stripe> {
  var rng = random.new(seed), stripes = List<Stripe>()
  countries = always_visited + rng.sample(sometimes_visited, 7)
  add_stripe(edit stripes, edit rng, :ploughland, Country.ploughland.rows)
  while next_country(stripes, countries, edit rng) is some(country) {
    add_stripe(edit stripes, edit rng, country, country.rows)
  }

  add_stripe(edit stripes, edit rng, :dunes, collar_row - rows_in(stripes))
  add_stripe(edit stripes, edit rng, :sea, Country.sea.rows)
  stripes
}

// Picks one of the least visited countries that still fit, other than the last four.
fn next_country(stripes: [Stripe], countries: [Country], edit rng: random.Rng) -> Country? {
  recent = stripes[max(stripes.size - 4, 0)..].map(stripe => stripe.country)
  var choices = countries.filter(
    country => rows_in(stripes) + country.rows < collar_row and not recent.has(country)
  )
  rng.shuffle(edit choices)
  choices.min_by(country => stripes.count(stripe => stripe.country == country))
}

fn add_stripe(edit stripes: List<Stripe>, edit rng: random.Rng, country: Country, rows: Int) {
  wool = rng.choice(country.wools()) else panic("every country has a wool")
  first_row = rows_in(stripes)
  stripes.push(Stripe { country, wool, first_row, end_row: first_row + rows })
}

fn rows_in(stripes: [Stripe]) -> Int { stripes.last()?.end_row else 0 }
