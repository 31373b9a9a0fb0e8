// The stitches of the sky.
import shading { vec2 }
import ./course { Stitch, bright, courses_per_stitch, knit, purl }
import ./dye
import ./hills { Ridge }
import ./layout
import ./region { Region, sky_of }
import ./wool { Wool }

const band_height = 5
const sunlight = 0xffd45e

// Snowflakes and stars are knitted in just the courses whose wool is white or gold.
pub fn stitch(place: Region, x: Int, y: Int, wool: Wool) -> Stitch {
  if wool == :white and y % 10 == place.roll(x, y / 10) / 10 { return purl(wool.color) }

  color = color_at(place, x, y)
  match place.country {
    :night => night_stitch(place, x, y, wool) else knit(color)
    :ploughland | :wheat | :moor | :lakes | :sea => sunny_stitch(place, x, y, color)
    else => knit(color)
  }
}

// The sky changes color in bands, which interlock for a row as they do in Fair Isle.
fn color_at(place: Region, x: Int, y: Int) -> u32 {
  air = sky_of(place.country)
  band = (y + x % 2) / band_height
  dye.blend(
    air.middle,
    if band < 4 { air.overhead } else { air.horizon },
    (band * 2 - 7).abs() * 18,
  )
}

// The course that the sun or the moon is in.
pub fn sun_course(place: Region) -> Int {
  if place.country == :sea { place.end - 68 } else { place.start + 44 + place.roll(0, 0) / 3 }
}

// The sun rises over the first fields, and sets in the sea.
fn sunny_stitch(place: Region, x: Int, y: Int, color: u32) -> Stitch {
  (level, radius) = match place.country {
    :ploughland => (24, 7)
    :sea => (Ridge.far.foot - 4, 10)
    else => (14, 6)
  }

  outside = distance(x - sun_course(place), y - level) - F32(radius)
  if outside < 0 { return bright(sunlight) }
  has_glow = outside < 1.5 or (outside < 4.5 and (x + y) % 2 == 0)
  knit(if has_glow { dye.blend(color, sunlight, 50) } else { color })
}

fn night_stitch(place: Region, x: Int, y: Int, wool: Wool) -> Stitch? {
  from_moon = x - sun_course(place)
  if distance(from_moon, y - 13) < 6 {
    return if distance(from_moon - 4, y - 12) > 5 { bright(Wool.cream.color) } else { none }
  }

  if wool == :gold and is_in_star(place, x, y) { return bright(wool.color) }
  if place.roll(x, y) < 2 { purl(dye.paler(place.wool.color, 60)) } else { none }
}

// Each gold fleck in the sweater makes a large star and a small one.
fn is_in_star(place: Region, x: Int, y: Int) -> Bool {
  (fleck, across) = (x / courses_per_stitch, x % courses_per_stitch)
  level = place.roll(fleck, 0) / 5
  is_in_cross(across - 2, y - 5 - level, 2) or is_in_cross(across - 4, y - 5 - (level + 9) % 20, 1)
}

fn is_in_cross(x: Int, y: Int, arm: Int) -> Bool { x * y == 0 and (x + y).abs() <= arm }

// Courses are narrower than they're tall, so a circle takes more of them.
fn distance(courses: Int, stitches: Int) -> F32 {
  vec2(F32(courses) * layout.course_width, F32(stitches)).length()
}
