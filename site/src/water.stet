// Floods the lakes and the sea.
import shading { sin, smoothstep, sqrt }
import ./course { Stitch, bright, knit, purl, road_top }
import ./dye { blend, darker, paler }
import ./hills { Ridge }
import ./region { Region }
import ./sky
import ./wool { Wool }

const horizon = Ridge.far.foot
const glitter = 0xffcf80

// A lake reflects what's already in the course above it, and narrows to nothing at its ends.
pub fn flood_lake(edit picture: [Stitch], place: Region, x: Int, wool: Wool) {
  from_end = F32(min(x - place.start, place.end - 1 - x))
  breadth = sqrt(smoothstep(4, 44, from_end)) * (17 + sin(F32(x) * 0.09) * 1.5)
  for depth in 0..breadth.to_int_clamped() {
    reflected = picture[horizon - 1 - depth * 2 + depth % 2]
    is_ripple = depth % 3 == 1 and (x + depth * 5) % 12 < 5
    still = blend(place.wool.color, reflected.color, if depth == 0 { 0 } else { 42 - depth * 2 })
    picture[horizon + depth] = if is_ripple and wool != place.wool {
      knit(wool.color)
    } else {
      knit(still)
    }

    picture[horizon + depth + 1] = purl(Wool.sand.color)
  }
}

// The shore slants in from the horizon, so the sea begins with a beach.
pub fn flood_sea(edit picture: [Stitch], place: Region, x: Int) {
  for y in horizon..road_top {
    depth = y - horizon
    offshore = x - place.start - depth * 3 - (sin(F32(depth) * 0.8) * 3).to_int_clamped()
    picture[y] = if offshore < 0 {
      knit(paler(Wool.sand.color, depth % 2 * 15))
    } else if offshore < 4 {
      purl(Wool.white.color)
    } else {
      wave(place, x, depth)
    }
  }
}

// The collar's ribs roll in as waves, which grow as they come nearer.
fn wave(place: Region, x: Int, depth: Int) -> Stitch {
  from_sun = (x - sky.sun_course(place)).abs()
  if depth % 2 == 0 and from_sun < 12 - depth / 3 and place.roll(x / 3, depth) < 80 - depth * 2 {
    return bright(glitter)
  }

  swell = sin(F32(x) * 0.35 + F32(depth / 4) * 2.1)
  rib = (depth + (swell * F32(depth) / 14).round().to_int_clamped()) % 4
  color = place.hazy(place.wool.color, 30 - depth * 2)
  if rib == 0 and swell > 0.6 and depth > 5 { return purl(paler(color, 85)) }
  knit(if rib == 0 { paler(color, 24) } else { darker(color, (rib - 1) * 8) })
}
