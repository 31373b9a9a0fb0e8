// Each kind of stripe that a sweater can have, and the country that it unravels into.
import ./wool { Wool }

// `rows` is the stripe's usual height, and `contrast` is the second wool in its pattern.
pub table Country | title: Str           | pattern: Str            | rows: Size | contrast: Wool {
  ploughland      | "ploughed fields"    | "ribbing"               | 2          | :cream
  wheat           | "wheat country"      | "stripe"                | 2          | :cream
  pasture         | "sheep pasture"      | "stripe"                | 2          | :cream
  mountains       | "mountains"          | "zigzag"                | 4          | :cream
  snowfall        | "a long snowfall"    | "band with white dots"  | 4          | :white
  forest          | "fir forest"         | "sawtooth"              | 3          | :lichen
  moor            | "purple moors"       | "moss stitch"           | 2          | :cream
  orchard         | "orchards in flower" | "bobble stitch"         | 2          | :cream
  lakes           | "the lakes"          | "ripple"                | 2          | :mist
  night           | "a starry night"     | "band with gold flecks" | 3          | :gold
  tulips          | "tulip fields"       | "check"                 | 2          | :cream
  woods           | "autumn woods"       | "twill"                 | 2          | :gold
  dunes           | "the dunes"          | "garter stitch"         | 1          | :cream
  sea             | "the sea"            | "collar"                | 5          | :white
}

// The wools that the stripe's background may be.
pub fn Country.wools(self) -> List<Wool> {
  match self {
    :ploughland => [:peat, :chestnut]
    :wheat => [:mustard]
    :pasture => [:moss, :fern]
    :mountains => [:slate, :thistle]
    :snowfall => [:frost, :pewter]
    :forest => [:pine, :spruce]
    :moor => [:lavender, :heather]
    :orchard => [:blossom, :coral]
    :lakes => [:teal, :kingfisher]
    :night => [:navy, :damson]
    :tulips => [:poppy, :raspberry]
    :woods => [:rust, :marmalade]
    :dunes => [:sand]
    :sea => [:cobalt, :marine]
  }
}

// A stripe's background is enough to tell its country, and its pattern always shows against it.
claim every country: Country {
  every other: Country {
    every wool in country.wools() {
      wool != other.contrast and (other == country or not other.wools().has(wool))
    }
  }
}

// Whether a stitch is in the second wool. `row` counts up from the bottom of the stripe.
pub fn Country.is_contrast(self, row: Int, column: Int) -> Bool {
  match self {
    :mountains => row == 3 - (column % 6 - 3).abs()
    :snowfall => 1 <= row <= 2 and 1 <= column % 4 <= 2
    :forest => (column % 6 - 3).abs() > 3 - row
    :orchard => column % 4 == row * 2 + 1
    :lakes => (column + row * 3) % 6 >= 4
    :night => (column + row * 3) % 7 == 2
    :tulips => (column / 2 + row) % 2 == 1
    :woods => (column + row) % 4 == 3
    else => false
  }
}

// Whether a stitch is purled, which shows as a bump in place of a V.
pub fn Country.is_purl(self, row: Int, column: Int) -> Bool {
  match self {
    :ploughland | :sea => column % 2 == 1
    :moor => (column + row) % 2 == 1
    :orchard => @is_contrast(row, column)
    :dunes => true
    else => false
  }
}
