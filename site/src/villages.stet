// The villages along the road, each with its name knitted into the border below it.
import random { Rng }
import ./chart { Chart }
import ./charts/houses { church, cottage, inn, tall_house, thatch }
import ./charts/things { lighthouse }
import ./course { road_bottom, road_top }
import ./fold { Shape }
import ./hills { Ridge }
import ./lettering
import ./motifs { Motif }
import ./region { Region }

const names: List<Text> = [
  "Purlbrook", "Much Ravelling", "Dropstitch", "Nether Garter", "Cable End", "Little Darning",
  "Skeinby", "Bobbin Green", "Upper Gusset", "St Merino", "Long Yarnley", "Fray", "Tension Parva",
  "Mothwell", "Raglan Cross", "Two Ply", "Slipknot", "Great Tangle", "Woolpit", "Cuffley",
]

const terminus = "Castoff"
const paints: List<u32> = [0xf6ead0, 0xf2b8a8, 0xa8cfe0, 0xf2d488, 0xbcd8b0]
const breadth = 76

// Nobody builds on top of a mountain.
const highest_street = 41

// It covers the courses from `start` up to `end`.
pub data Village { name: Text, start: Int, end: Int }

// Every country that has the ground for one gets a village. The first comes soon after the bus
// stop.
pub fn settle(regions: [Region], edit rng: Rng) -> List<Village> {
  var villages = List<Village>(), unused = names
  rng.shuffle(edit unused)
  for place in regions {
    if place.country is :lakes | :forest | :dunes { continue }
    if place.country == :sea {
      villages.push(Village { name: terminus, start: place.end - 50, end: place.end })
      continue
    }

    start = if place.start == 0 {
      20
    } else {
      off_seam(rng.between(place.start + 30, place.end - breadth - 10), place)
    }

    name = unused.pop() else panic("there are more names than stripes")
    villages.push(Village { name, start, end: start + breadth })
  }

  villages
}

// Moves a village that would be cut in two when the land is laid out as a wide blanket. The land is
// the same in every window, so a tall blanket's extra seams may cut one.
fn off_seam(start: Int, place: Region) -> Int {
  strip_courses = Shape.wide.strip_courses()
  seam = start.ceil_div(strip_courses) * strip_courses
  if start + breadth <= seam { return start }
  if seam - breadth >= place.start { seam - breadth } else { seam }
}

pub fn Village.motifs(self, place: Region, edit rng: Rng) -> List<Motif> {
  tape = lettering.name_tape(@name)
  middle = (@start + @end) / 2
  var built: List<Motif> = [
    Motif {
      chart: tape,
      layer: :border,
      left: middle - tape.width() / 2,
      top: road_bottom,
      tint: 0xa81e28,
    },
  ]
  if place.country == :sea {
    top = road_top - lighthouse.height() - 4
    return built + [Motif { chart: lighthouse, layer: :afloat, left: middle - 6, top, tint: 0 }]
  }

  uphill = rng.sample([cottage, thatch, tall_house], 2) + [church]
  roadside = rng.sample([cottage, cottage, thatch, tall_house, tall_house], 3) + [inn]
  build_street(edit built, uphill, :middle, @start + 14, place, edit rng)
  build_street(edit built, roadside, :near, @start, place, edit rng)
  built
}

fn build_street(
  edit built: List<Motif>,
  take buildings: List<Chart>,
  ridge: Ridge,
  from: Int,
  place: Region,
  edit rng: Rng,
) {
  rng.shuffle(edit buildings)
  var left = from
  for chart in buildings {
    bottom = if ridge == :near {
      road_top - rng.below(2)
    } else {
      max(ridge.top(place, left + chart.width() / 2) + 2, highest_street)
    }

    tint = paints[rng.below(paints.size)]
    built.push(Motif { chart, layer: :on(ridge), left, top: bottom - chart.height(), tint })
    left += chart.width() + rng.between(2, 6)
  }
}
