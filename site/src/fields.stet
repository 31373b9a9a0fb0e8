// The stitches of the ground, where each stripe's pattern turns into its geography.
import shading { noise, vec2 }
import ./course { Stitch, bright, knit, purl }
import ./dye { blend, darker, paler }
import ./hills { Ridge }
import ./region { Region, row_courses }
import ./wool { Wool }

const hedge = 0x557a3a
const leaf = 0x86b455
const stone = 0xa9a89c
const snow = Wool.white.color

// One stitch of a ridge. `depth` counts down from the ridge's top, and `wool` is its course's.
pub data Spot { ridge: Ridge, x: Int, y: Int, depth: Int, wool: Wool }

pub fn stitch(place: Region, spot: Spot) -> Stitch {
  // Ribbing, mustard, the zigzag and the dots each get their own ground, which nothing else does.
  claim (furrows called) == (place.country == :ploughland)
  claim (wheat called) == (place.country == :wheat)
  claim (mountain called or foothills called) == (place.country == :mountains)
  claim (drifts called) == (place.country == :snowfall)

  close_up = match place.country {
    :ploughland => furrows(place, spot)
    :wheat => wheat(place, spot)
    :pasture => pasture(place, spot)
    :mountains => if spot.ridge == :near { foothills(place, spot) } else { mountain(place, spot) }
    :snowfall => drifts(place, spot)
    :moor => moor(place, spot)
    :orchard => orchard(place, spot)
    :tulips => tulips(place, spot)
    :dunes => sand(place, spot)
    :lakes => knit(blend(place.wool.color, hedge, 75 - spot.depth / 3 % 2 * 18))
    :forest | :woods | :night | :sea => woodland(place, spot)
  }

  // Snow and lights show clearly however far away they are.
  if close_up.color == snow or close_up.finish == :bright { return close_up }
  Stitch { ..close_up, color: place.hazy(close_up.color, spot.ridge.haze) }
}

const field_width = 38

// Fields are divided on a slant, so that they seem to run away over the hill.
fn Spot.slant(self) -> Int {
  @x + Int(@ridge) * 17 + (if @ridge == :middle { course.height - @y } else { @y }) * 2
}

fn Spot.field(self) -> Int { @slant() / field_width }

fn Spot.is_boundary(self) -> Bool { @depth == 0 or @slant() % field_width < 2 }

fn furrows(place: Region, spot: Spot) -> Stitch {
  if spot.is_boundary() { return purl(hedge) }
  soil = paler(place.wool.color, place.roll(spot.field(), 0) / 5)
  is_trough = if spot.field() % 2 == 0 { spot.depth % 2 == 1 } else { spot.slant() % 6 < 2 }
  if is_trough { return knit(darker(soil, 34)) }
  if spot.field() % 4 == 2 and spot.x % 2 == 0 { purl(leaf) } else { knit(soil) }
}

fn wheat(place: Region, spot: Spot) -> Stitch {
  straw = paler(place.wool.color, spot.field() % 3 * 12)
  if spot.is_boundary() { return purl(blend(straw, Wool.chestnut.color, 45)) }
  if spot.ridge == :near and place.roll(spot.x, spot.y) < 3 { return purl(Wool.poppy.color) }
  is_ear = (spot.x + spot.depth / 3 * 2) % 4 == 0 and spot.depth % 3 != 0
  knit(if is_ear { paler(straw, 42) } else { straw })
}

fn pasture(place: Region, spot: Spot) -> Stitch {
  if spot.is_boundary() {
    return purl(if spot.depth == 0 { darker(hedge, 15) } else { stone })
  }

  if spot.ridge == :near and place.roll(spot.x, spot.y) < 2 { return purl(Wool.gold.color) }
  knit(blend(place.wool.color, 0xd0d860, spot.field() % 3 * 18))
}

// The sun is on the left of each peak, and its snow ends in a zigzag.
fn mountain(place: Region, spot: Spot) -> Stitch {
  peak = spot.ridge.peak_over(place, spot.x)
  rise = peak.rise.to_int_clamped()
  is_on_peak = (spot.x - peak.x).abs() < rise
  is_shaded = is_on_peak and spot.x > peak.x + zigzag(spot.y) - 2 + spot.depth / 4
  if rise > 14 and spot.y < spot.ridge.foot - rise * 2 / 3 + zigzag(spot.x) - 2 {
    return knit(if is_shaded { blend(snow, place.wool.color, 18) } else { snow })
  }

  knit(darker(place.wool.color, (if is_shaded { 34 } else { 0 }) + spot.ridge.haze / 3))
}

fn foothills(place: Region, spot: Spot) -> Stitch {
  if spot.depth == 0 { return purl(paler(place.wool.color, 40)) }
  knit(if spot.y + zigzag(spot.x) == 58 { place.country.contrast.color } else { place.wool.color })
}

fn zigzag(along: Int) -> Int { (along % 6 - 3).abs() }

// The ground is only frosted until the dots begin, a row into the stripe. Then the snow builds up.
fn drifts(place: Region, spot: Spot) -> Stitch {
  fallen = (spot.x - place.start - row_courses).clamp(0, 2 * row_courses)
  if spot.depth == 0 {
    return purl(if fallen > 0 { snow } else { paler(place.wool.color, 65) })
  }

  if spot.depth * 22 + spot.x % 2 * 22 > fallen {
    return knit(paler(place.wool.color, spot.depth % 2 * 12))
  }

  knit(blend(snow, place.wool.color, (spot.depth + spot.x % 2) / 3 * 16))
}

fn moor(place: Region, spot: Spot) -> Stitch {
  bloom = noise(vec2(F32(spot.x) / 9, F32(spot.depth + spot.ridge.foot) / 2.5))
  if spot.depth == 0 { return purl(paler(place.wool.color, 30)) }
  if bloom < 0.27 { return knit(blend(place.wool.color, leaf, 80)) }
  is_flower = bloom > 0.5 and (spot.x + spot.y) % 2 == 0
  if is_flower {
    purl(paler(place.wool.color, 32))
  } else {
    knit(darker(place.wool.color, spot.depth * 2))
  }
}

fn orchard(place: Region, spot: Spot) -> Stitch {
  if spot.depth < 3 + spot.x % 2 { return knit(paler(leaf, 20 - spot.depth * 8)) }
  if place.roll(spot.x, spot.y) < 22 { purl(spot.wool.color) } else { knit(place.wool.color) }
}

fn tulips(place: Region, spot: Spot) -> Stitch {
  if spot.depth == 0 or spot.slant() % 12 < 3 { return knit(hedge) }
  beds = [place.wool, place.country.contrast, place.wool, Wool.gold, place.wool, Wool.blossom]
  purl(beds[spot.slant() / 12 % beds.size].color)
}

fn sand(place: Region, spot: Spot) -> Stitch {
  if spot.depth == 0 { return purl(paler(place.wool.color, 60)) }
  color = blend(place.wool.color, Wool.marmalade.color, spot.depth * 5)
  if spot.y % 2 == 0 { purl(color) } else { knit(color) }
}

// The stripe's second wool lies on the ground as moss, fallen leaves or glowworms.
fn woodland(place: Region, spot: Spot) -> Stitch {
  if spot.depth == 0 { return knit(paler(place.wool.color, 20)) }
  if spot.wool != place.wool and spot.ridge != :far and place.roll(spot.x, spot.y) < 6 {
    return if place.country == :night { bright(spot.wool.color) } else { purl(spot.wool.color) }
  }

  knit(darker(place.wool.color, (spot.depth + spot.x % 2) / 3 * 7))
}
