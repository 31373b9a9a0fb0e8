// The picture that the needles follow. Each course is painted from the back to the front.
import random
import ./course { Stitch, knit, purl, road_bottom, road_top }
import ./dye
import ./fields { Spot }
import ./hills { Ridge }
import ./motifs { Layer, Motif }
import ./region { Region }
import ./seeds { Seed }
import ./sky
import ./sweater { Sweater }
import ./villages { Village }
import ./water
import ./wool { Wool }

const tarmac = 0x8c8784
const planks = 0xa98256

pub type Scenery {
  pub readonly regions: List<Region>,
  pub readonly villages: List<Village>,
  pub readonly motifs: List<Motif>,
}

// Whether it has a region for each of the sweater's stripes, in the same order.
pub spec fn Scenery.is_from(self, design: Sweater) -> Bool {
  @regions.size == design.stripes.size
    and every k, place in @regions { place.is_from(design.stripes[k]) }
}

pub fn Scenery.new(design: Sweater, seed: Seed) -> Scenery {
  claim result.is_from(design)

  var rng = random.stream(seed, 1), placed = List<Motif>()
  regions = design.stripes.map(stripe => Region(stripe, rng.below(1_000_000_000)))
  settled = villages.settle(regions, edit rng)
  for place in regions {
    if settled.first_where(other => place.start <= other.start < place.end) is some(village) {
      placed.append(village.motifs(place, edit rng))
    }

    motifs.scatter(edit placed, place, edit rng)
  }

  Scenery { regions, villages: settled, motifs: placed }
}

pub fn Scenery.region_at(self, x: Int) -> Region {
  @regions.last_where(place => place.start <= x) else panic("the course is before the first stop")
}

// The stitches of course `x`, from the top down.
pub fn Scenery.picture(self, x: Int, wool: Wool) -> List<Stitch> {
  // The sky, the ground, the water and the road are all painted for this course's own region.
  claim before sky.stitch(place, _, _, _) { place == @region_at(x) }
  claim before fields.stitch(place, _) { place == @region_at(x) }
  claim before water.flood_lake(_, place, _, _) {
    place == @region_at(x) and place.country == :lakes
  }

  claim before water.flood_sea(_, place, _) { place == @region_at(x) and place.country == :sea }
  claim before road_stitch(place, _, _) { place == @region_at(x) }

  place = @region_at(x)
  here = @motifs.filter(motif => motif.left <= x < motif.right())
  var picture = List.filled_by(road_top, y => sky.stitch(place, x, y, wool))
  work_layer(edit picture, here, :sky, place, x)
  for ridge in Ridge.all {
    top = ridge.top(place, x)
    for y in top..road_top {
      picture[y] = fields.stitch(place, Spot { ridge, x, y, depth: y - top, wool })
    }

    work_layer(edit picture, here, :on(ridge), place, x)
  }

  if place.country == :lakes { water.flood_lake(edit picture, place, x, wool) }
  if place.country == :sea { water.flood_sea(edit picture, place, x) }
  work_layer(edit picture, here, :afloat, place, x)
  for y in road_top..road_bottom { picture.push(road_stitch(place, x, y)) }
  for y in road_bottom..course.height { picture.push(border_stitch(x, y, wool)) }
  work_layer(edit picture, here, :border, place, x)
  picture
}

fn work_layer(edit picture: [Stitch], here: [Motif], layer: Layer, place: Region, x: Int) {
  for motif in here {
    if motif.layer == layer { motif.work_into(edit picture, place, x) }
  }
}

// The road ends as a pier.
fn road_stitch(place: Region, x: Int, y: Int) -> Stitch {
  is_pier = place.country == :sea
  surface = if is_pier {
    planks
  } else {
    dye.blend(tarmac, place.wool.color, if place.country == :night { 60 } else { 15 })
  }

  if y == road_top or y == road_bottom - 1 { return purl(dye.darker(surface, 40)) }
  if is_pier {
    return knit(dye.darker(surface, if x % 4 == 0 { 30 } else { 0 }))
  }

  knit(if y == road_top + 2 and x % 12 < 5 { dye.paler(surface, 70) } else { surface })
}

// Below the road runs a band of the course's own wool, with a chain of diamonds in it.
fn border_stitch(x: Int, y: Int, wool: Wool) -> Stitch {
  from_center = (x % 6 - 3).abs() + (y - road_bottom - 3).abs()
  knit(if from_center == 2 { dye.paler(wool.color, 35) } else { dye.darker(wool.color, 12) })
}
