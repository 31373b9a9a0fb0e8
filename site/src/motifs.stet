// Decides what stands where in each country.
import random { Rng }
import ./chart { Chart }
import ./charts/nature { deer, fir, poplar, sheep, small_fir, small_tree, tree }
import ./charts/things
import ./country { Country }
import ./course { Stitch }
import ./dye
import ./hills { Ridge }
import ./region { Region, row_courses }
import ./wool { Wool }

const green = 0x4c8a42
const evergreen = 0x24604a
const red = Wool.poppy.color

pub type Layer = sky | on(Ridge) | afloat | border

// A chart in its place in the land.
pub data Motif { chart: Chart, layer: Layer, left: Int, top: Int, tint: u32 }

// A chart that's repeated about every `spacing` courses.
data Scatter { chart: Chart, layer: Layer, spacing: Int, tint: u32 }

fn Scatter.new(spacing: Int, chart: Chart, layer: Layer, tint: u32 = red) -> Scatter {
  Scatter { chart, layer, spacing, tint }
}

fn scatters_of(country: Country, wool: u32) -> List<Scatter> {
  (far, middle, near) = (Layer.on(:far), Layer.on(:middle), Layer.on(:near))
  match country {
    :ploughland => [
      Scatter(26, small_tree, far, green),
      Scatter(45, poplar, middle, green),
      Scatter(110, things.tractor, near),
      Scatter(120, nature.scarecrow, middle),
      Scatter(70, tree, near, green),
    ]
    :wheat => [
      Scatter(150, things.windmill, middle),
      Scatter(170, things.barn, near),
      Scatter(19, poplar, far, green),
      Scatter(30, nature.haystack, middle, dye.blend(wool, red, 15)),
      Scatter(130, nature.scarecrow, near),
    ]
    :pasture => [
      Scatter(22, small_tree, far, green),
      Scatter(80, tree, middle, evergreen),
      Scatter(25, sheep, middle),
      Scatter(20, sheep, near),
    ]
    :mountains => [
      Scatter(170, deer, near, Wool.chestnut.color),
      Scatter(44, fir, near, evergreen),
      Scatter(14, small_fir, near, evergreen),
    ]
    :snowfall => [
      Scatter(130, things.snowman, near),
      Scatter(170, nature.fox, near, Wool.marmalade.color),
      Scatter(22, nature.snowy_fir, middle, evergreen),
      Scatter(15, small_fir, far, evergreen),
      Scatter(50, fir, near, evergreen),
    ]
    :forest => [
      Scatter(100, deer, near, Wool.marmalade.color),
      Scatter(6, small_fir, far, wool),
      Scatter(11, fir, middle, dye.blend(wool, Wool.lichen.color, 25)),
      Scatter(17, fir, near, dye.darker(wool, 22)),
    ]
    :moor => [
      Scatter(200, things.castle, far),
      Scatter(120, nature.stones, middle),
      Scatter(120, deer, near, Wool.chestnut.color),
      Scatter(70, sheep, middle),
    ]
    :orchard => [
      Scatter(12, small_tree, far, wool),
      Scatter(17, tree, middle, dye.paler(wool, 50)),
      Scatter(22, tree, near, wool),
    ]
    :lakes => [
      Scatter(12, small_fir, far, evergreen),
      Scatter(60, things.boat, :afloat),
      Scatter(50, nature.swan, :afloat),
    ]
    :night => [
      Scatter(190, nature.fox, near, Wool.marmalade.color),
      Scatter(14, small_fir, far, evergreen),
      Scatter(36, tree, middle, Wool.teal.color),
      Scatter(60, sheep, near),
    ]
    :tulips => [
      Scatter(75, things.windmill, middle, Wool.slate.color),
      Scatter(9, poplar, far, green),
    ]
    :woods => [
      Scatter(130, deer, near, Wool.peat.color),
      Scatter(8, small_tree, far, wool),
      Scatter(15, tree, middle, Wool.mustard.color),
      Scatter(21, tree, near, dye.blend(wool, red, 60)),
    ]
    :dunes => [
      Scatter(44, things.beach_hut, middle, Wool.teal.color),
      Scatter(32, things.beach_hut, near),
      Scatter(15, nature.marram, near),
      Scatter(19, nature.marram, middle),
    ]
    :sea => [
      Scatter(130, nature.whale, :afloat, Wool.navy.color),
      Scatter(55, things.boat, :afloat),
    ]
  }
}

fn weather_of(country: Country) -> List<Scatter> {
  match country {
    :night | :snowfall => []
    :pasture | :orchard | :woods => [
      Scatter(190, nature.balloon, :sky),
      Scatter(75, nature.cloud, :sky),
      Scatter(60, nature.small_cloud, :sky),
    ]
    else => [Scatter(85, nature.cloud, :sky), Scatter(60, nature.small_cloud, :sky)]
  }
}

// Fills in around the motifs that are already there.
pub fn scatter(edit motifs: List<Motif>, place: Region, edit rng: Rng) {
  for kind in weather_of(place.country) + scatters_of(place.country, place.wool.color) {
    (from, to) = kind.room_in(place)
    for slot in 0..(to - from).ceil_div(kind.spacing) {
      left = from + slot * kind.spacing + rng.below(kind.spacing - kind.chart.width() + 1)
      motif = kind.placed(place, left, edit rng)
      if motif.right() <= to and not motifs.any(other => other.crowds(motif)) { motifs.push(motif) }
    }
  }
}

// Boats keep clear of the shore and the sunset, and nothing has snow on it until some has fallen.
fn Scatter.room_in(self, place: Region) -> (Int, Int) {
  if @layer == :afloat {
    return (place.start + 66, place.end - (if place.country == :sea { 82 } else { 44 }))
  }

  if @chart == things.snowman or @chart == nature.snowy_fir {
    return (place.start + row_courses + 12, place.end)
  }

  (place.start, place.end)
}

fn Scatter.placed(self, place: Region, left: Int, edit rng: Rng) -> Motif {
  bottom = match @layer {
    :sky => rng.between(@chart.height() + 3, 17)
    :on(ridge) => ridge.top(place, left + @chart.width() / 2) + rng.between(1, 2 + Int(ridge))
    :afloat => Ridge.far.foot + rng.between(6, 14)
    :border => course.height - course.selvedge
  }

  tint = dye.darker(@tint, rng.below(12))
  Motif { chart: @chart, layer: @layer, left, top: bottom - @chart.height(), tint }
}

pub fn Motif.right(self) -> Int { @left + @chart.width() }

fn Motif.crowds(self, other: Motif) -> Bool {
  @layer == other.layer and @left < other.right() and other.left < @right()
}

// Knits the part of the motif that's in course `x`.
pub fn Motif.work_into(self, edit picture: [Stitch], place: Region, x: Int) {
  for row in 0..@chart.height() {
    stitch = @chart.stitch(x - @left, row, @tint) else continue
    picture[@top + row] = if stitch.finish == :bright {
      stitch
    } else {
      Stitch { ..stitch, color: @lit(stitch.color, place) }
    }
  }
}

fn Motif.lit(self, color: u32, place: Region) -> u32 {
  if @layer == :border { return color }
  shown = if place.country == :night { dye.blend(color, place.wool.color, 52) } else { color }
  if @layer is :on(ridge) { place.hazy(shown, ridge.haze * 2 / 3) } else { shown }
}
