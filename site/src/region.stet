// The stretch of land that one stripe becomes, and the colors that go with its wool.
import shading { smoothstep }
import ./country { Country }
import ./course { courses_per_stitch }
import ./dye
import ./land { trip_courses }
import ./sweater { Stripe, row_stitches }
import ./wool { Wool }

pub const row_courses = row_stitches * courses_per_stitch

// It covers the courses from `start` up to `end`. `salt` makes its random choices its own.
pub data Region { country: Country, wool: Wool, start: Int, end: Int, salt: Int }

pub fn Region.new(stripe: Stripe, salt: Int) -> Region {
  (start, end) = (stripe.first_row * row_courses, min(stripe.end_row * row_courses, trip_courses))
  Region { country: stripe.country, wool: stripe.wool, start, end, salt }
}

// The sky's color overhead, and at the horizon.
pub table sky_of(country: Country) -> (u32, u32) {
  :ploughland => (0x7fb5d6, 0xffd9a8)
  :wheat      => (0x56a8dd, 0xe4f3ea)
  :pasture    => (0x7cc0e4, 0xf0f5d8)
  :mountains  => (0x6f9fd8, 0xffd6c8)
  :snowfall   => (0x4f6492, 0xb7bfdc)
  :forest     => (0x86bdb8, 0xf8ecc0)
  :moor       => (0x9c94d8, 0xffd2b0)
  :orchard    => (0x8fd0dc, 0xfff0dc)
  :lakes      => (0x6ab4dc, 0xffe8c4)
  :night      => (0x151a42, 0x53559c)
  :tulips     => (0x62b0e0, 0xe8f4f4)
  :woods      => (0x6aa6b8, 0xffe2a4)
  :dunes      => (0x7c9cd0, 0xffd8a8)
  :sea        => (0x7074bc, 0xffb47c)
}

// The wool as it looks through `percent` of haze.
pub fn Region.hazy(self, color: u32, percent: Int) -> u32 {
  (overhead, horizon) = sky_of(@country)
  dye.blend(color, dye.blend(overhead, horizon, 65), percent)
}

// This is 0 at both ends and 1 well inside, so that neighboring regions can meet at the same
// height.
pub fn Region.inwardness(self, x: Int) -> F32 {
  smoothstep(0, 18, F32(min(x - @start, @end - 1 - x)))
}

// A number from 0 to 99 that looks random, and is always the same for the same stitch.
pub fn Region.roll(self, x: Int, y: Int) -> Int {
  (shading.random(@salt + x * 131 + y) * 100).to_int_clamped(0, 99)
}
