// Scraps of felt and fleece that move over the land, since the knitting itself never changes.
import math { tau }
import shading { Camera2d, Vec2, direction, fract, random, sin, smoothstep, vec2 }
import ./charts/things { lighthouse, windmill }
import ./country { Country }
import ./felt { Collage }
import ./layout { course_width }
import ./motifs { Motif }
import ./wool { Wool }
import ./world { World }

// What drifts in the air over a country. `share` of the courses have one.
data Drift { wool: Wool, share: F32, radius: F32, is_leaf: Bool = false }

table drift_of(country: Country) -> Drift? {
  :snowfall => Drift { wool: :white, share: 1, radius: 0.8 }
  :orchard  => Drift { wool: :cream, share: 0.3, radius: 0.28, is_leaf: true }
  :woods    => Drift { wool: :marmalade, share: 0.25, radius: 0.38, is_leaf: true }
  :night    => Drift { wool: :gold, share: 0.2, radius: 0.6 }
  else      => none
}

// They fade out as the view pulls back, and `clarity` goes from 1 to 0.
pub fn collage(trip: World, seen: Camera2d, clarity: F32) -> Collage {
  var art = Collage()
  if clarity <= 0 { return art }

  first = (seen.top_left.x / course_width - 30).to_int_clamped(0)
  end = ((seen.top_left.x + seen.size.x) / course_width + 30).to_int_clamped(
    0,
    trip.land.courses.size,
  )
  for motif in trip.scenery.motifs {
    if first <= motif.left and motif.right() <= end { trim(edit art, trip, motif, clarity) }
  }

  art.origin = Vec2.zero()
  for x in first..end {
    add_drift(edit art, trip, x, clarity)
    if x % 130 == 70 and trip.scenery.region_at(x).country is not :night | :snowfall {
      add_birds(edit art, trip, x, clarity)
    }
  }

  art
}

// Things come to life once the needles have moved on a little.
fn liveliness(trip: World, x: F32) -> F32 { smoothstep(0, 5, trip.edge() - x) }

fn trim(edit art: Collage, trip: World, motif: Motif, clarity: F32) {
  chimney = motif.chart.rows[0].find('c')
  column = chimney else (motif.chart.width() / 2)
  top = vec2((F32(motif.left + column) + 0.5) * course_width, F32(motif.top))
  art.origin = top - vec2(0, trip.ripples.lift_at(trip.edge() - top.x, top.y))
  art.opacity = clarity * liveliness(trip, F32(motif.right()) * course_width)
  time = trip.clock() + random(motif.left) * 20
  if chimney is not none { add_smoke(edit art, time) }
  if motif.chart == windmill { add_sails(edit art, time) }
  if motif.chart == lighthouse {
    art.opacity *= smoothstep(-0.4, 1, sin(time * 1.6)) * 0.8
    art.disc(vec2(0, 4), 6, 0xfff2b0, material: :fleece)
  }
}

fn add_smoke(edit art: Collage, time: F32) {
  thickness = art.opacity
  for puff in 0..5 {
    age = fract(time * 0.16 + F32(puff) / 5)
    art.opacity = thickness * min(age * 8, 1) * (1 - age)
    at = vec2(sin(age * 6 + time * 0.5) * age - age * age * 4, -age * 9)
    art.disc(at, 0.9 + age * 1.8, 0xf4f0ec, material: :fleece)
  }
}

fn add_sails(edit art: Collage, time: F32) {
  hub = vec2(0, 2)
  for sail in 0..4 {
    outward = direction(time * 0.6 + F32(sail) * tau / 4)
    cloth = hub + outward.perpendicular() * 0.8
    art.plank(cloth + outward * 2, cloth + outward * 7.4, 1.8, Wool.cream.color)
    art.stroke(hub, hub + outward * 7.6, 0.22, Wool.peat.color, material: :wood)
  }

  art.disc(hub, 0.7, Wool.poppy.color)
}

// Each course has its own flake or leaf, which falls over and over. Only white wool makes snow.
fn add_drift(edit art: Collage, trip: World, x: Int, clarity: F32) {
  drift = drift_of(trip.scenery.region_at(x).country) else return
  is_snow = drift.wool == :white
  if random(x) >= drift.share or (is_snow and trip.land.courses[x].wool != :white) { return }

  age = fract(trip.clock() * (0.05 + random(x * 3) * 0.04) + random(x * 5))
  sway = sin(age * 16 + F32(x))
  at = vec2(
    F32(x) * course_width + sway * 1.6 - age * 12,
    shading.mix(if is_snow { 2 } else { 30 }, 62, age),
  )
  art.opacity = clarity * liveliness(trip, F32(x) * course_width) * min(age * (1 - age) * 12, 1)
  if drift.is_leaf {
    art.stroke(at, at + direction(sway * 1.3) * 0.7, drift.radius, drift.wool.color)
  } else {
    art.disc(at, drift.radius * (0.8 + random(x * 7) * 0.7), drift.wool.color, material: :fleece)
  }
}

// A few birds that wheel about over course `x`.
fn add_birds(edit art: Collage, trip: World, x: Int, clarity: F32) {
  roost = vec2(F32(x) * course_width, 15)
  art.opacity = clarity * liveliness(trip, roost.x + 16)
  for bird in 0..3 {
    time = trip.clock() + F32(bird) * 1.9 + random(x) * 40
    at = roost + vec2(sin(time * 0.2) * 15, sin(time * 0.33) * 4 + F32(bird) * 1.5)
    for side in [F32(-1), 1] {
      wrist = at + vec2(side * 0.8, -0.35 - sin(time * 5) * 0.35)
      art.stroke(at, wrist, 0.17, 0x3a3448)
      art.stroke(wrist, wrist + vec2(side * 0.8, 0.2 - sin(time * 5 - 1) * 0.4), 0.13, 0x3a3448)
    }
  }
}
