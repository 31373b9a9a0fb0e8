// The stretch of land that one stripe becomes, and the colors that go with its wool.
import shading { smoothstep }
import ./country { Country }
import ./course { courses_per_stitch }
import ./dye
import ./land { trip_courses }
import ./sweater { Stripe, row_stitches }
import ./wool { Wool }

pub const row_courses = row_stitches * courses_per_stitch

// It covers the courses from `start` up to `end`. `salt` makes its random choices its own.
pub data Region { country: Country, wool: Wool, start: Int, end: Int, salt: Int }

// Whether this is the stripe's country, in just the courses that are knitted from the stripe's
// yarn.
pub spec fn Region.is_from(self, stripe: Stripe) -> Bool {
  (@country, @wool) == (stripe.country, stripe.wool)
    and @start == stripe.first_row * row_stitches * courses_per_stitch
    and @end == min(stripe.end_row * row_stitches * courses_per_stitch, trip_courses)
}

pub fn Region.new(stripe: Stripe, salt: Int) -> Region {
  (start, end) = (stripe.first_row * row_courses, min(stripe.end_row * row_courses, trip_courses))
  Region { country: stripe.country, wool: stripe.wool, start, end, salt }
}

pub data Sky { overhead: u32, middle: u32, horizon: u32 }

fn Sky.new(overhead: u32, middle: u32, horizon: u32) -> Sky { Sky { overhead, middle, horizon } }

pub table sky_of(country: Country) -> Sky {
  :ploughland => Sky(0x7fb5d6, 0xd4e4e0, 0xffd4a0)
  :wheat      => Sky(0x56a8dd, 0xa2d4ec, 0xe4f3ea)
  :pasture    => Sky(0x7cc0e4, 0xc0e4ec, 0xf0f5d8)
  :mountains  => Sky(0x5c90d0, 0xa8bcec, 0xffd0c4)
  :snowfall   => Sky(0x4f6492, 0x8890bc, 0xe0c4d4)
  :forest     => Sky(0x86bdb8, 0xc8e2cc, 0xf8ecc0)
  :moor       => Sky(0x9c94d8, 0xe4bcd8, 0xffd8b0)
  :orchard    => Sky(0x8fd0dc, 0xccecec, 0xfff0dc)
  :lakes      => Sky(0x6ab4dc, 0xbce0e8, 0xffe8c4)
  :night      => Sky(0x151a42, 0x2c3878, 0x6c70b8)
  :tulips     => Sky(0x62b0e0, 0xa8d8f0, 0xe8f4f4)
  :woods      => Sky(0x6aa6b8, 0xbcd8cc, 0xffe2a4)
  :dunes      => Sky(0x7c90d0, 0xc4b4dc, 0xffc8b0)
  :sea        => Sky(0x7074bc, 0xdc94b4, 0xffb870)
}

// A color as it looks through `percent` of haze.
pub fn Region.hazy(self, color: u32, percent: Int) -> u32 {
  air = sky_of(@country)
  dye.blend(color, dye.blend(air.middle, air.horizon, 35), percent)
}

// This is 0 at both ends and 1 well inside, so that neighboring regions can meet at the same
// height.
pub fn Region.inwardness(self, x: Int) -> F32 {
  smoothstep(0, 18, F32(min(x - @start, @end - 1 - x)))
}

// A number from 0 to 99 that looks random, and is always the same for the same stitch.
pub fn Region.roll(self, x: Int, y: Int) -> Int {
  (shading.random(@salt + x * 131 + y) * 100).to_int_clamped(0, 99)
}
