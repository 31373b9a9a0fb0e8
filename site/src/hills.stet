// The lie of the land, which is three ridges, one behind another.
import shading { abs, mix, noise, smoothstep, vec2 }
import ./country { Country }
import ./region { Region }

// `foot` is where a ridge would be if it were flat, and its hills are about `span` courses apart.
pub table Ridge | foot: Int | span: F32 | haze: Int {
  far           | 39        | 26.0      | 50
  middle        | 47        | 34.0      | 20
  near          | 55        | 44.0      | 0
}

// How high the far ridge rises. The nearer ones rise less.
table relief_of(country: Country) -> F32 {
  :tulips                           => 4.0
  :dunes or :mountains              => 8.0
  :ploughland or :wheat or :orchard => 13.0
  :lakes or :snowfall or :moor      => 21.0
  else                              => 17.0
}

const relief_at_borders: F32 = 11

// The first stitch of a ridge in course `x`, counted from the top.
pub fn Ridge.top(self, place: Region, x: Int) -> Int {
  if place.country == :sea { return @foot }
  relief = mix(relief_at_borders, relief_of(place.country), place.inwardness(x))
  var rise = noise(vec2(F32(x) / @span, F32(@foot))) * relief * (1 - F32(Int(self)) * 0.24)
  if place.country == :mountains and self != :near {
    rise = max(rise, @peak_over(place, x).rise_at(x))
  }

  if place.country == :dunes { rise *= smoothstep(0, 50, F32(place.end - x)) }
  @foot - rise.round().to_int_clamped()
}

// A mountain is one tooth of the zigzag.
pub data Peak { x: Int, rise: F32 }

fn Peak.rise_at(self, x: Int) -> F32 { @rise - abs(F32(x - @x)) }

// The mountain that stands highest over course `x`. None reaches past the region's ends.
pub fn Ridge.peak_over(self, place: Region, x: Int) -> Peak {
  (spacing, least) = if self == :far { (36, 21) } else { (48, 15) }
  var highest = Peak { x, rise: 0 }
  for tooth in x / spacing - 1..=x / spacing + 1 {
    middle = tooth * spacing + spacing / 3 + place.roll(tooth, @foot) / 8
    rise =
      min(least + place.roll(tooth, @foot + 1) / 8, min(middle - place.start, place.end - middle))
    peak = Peak { x: middle, rise: F32(rise) }
    if peak.rise_at(x) > highest.rise_at(x) { highest = peak }
  }

  highest
}
