// Small pictures that are worked into the land, and are written as a knitter's charts are.
import ./course { Stitch, bright, knit, purl }
import ./dye

// Each letter is a stitch, and a capital is purled. A dot leaves the stitch that's behind it.
pub type Chart { pub readonly rows: List<Text> }

pub fn Chart.new(drawing: Str) -> Chart { Chart { rows: drawing.lines().map(row => "{row}") } }

pub fn Chart.width(self) -> Int { @rows[0].size }

pub fn Chart.height(self) -> Int { @rows.size }

// `tint` is the color of the letter t, which can differ each time that the chart is used.
pub fn Chart.stitch(self, column: Int, row: Int, tint: u32) -> Stitch? {
  letter = @rows[row][column]
  match letter {
    '.' => none
    'y' => bright(0xffcf5c)
    'A'..='Z' => purl(color_of(letter - 'A' + 'a', tint))
    else => knit(color_of(letter, tint))
  }
}

fn color_of(letter: u8, tint: u32) -> u32 {
  match letter {
    't' => tint
    'd' => dye.darker(tint, 28)
    'l' => dye.paler(tint, 26)
    'w' => 0xfdf6e6
    's' => 0xcfcdd2
    'g' => 0x6c6f80
    'k' => 0x2c2733
    'b' => 0x63402c
    'r' => 0xd23f38
    'n' => 0x6e9450
    'h' => 0xd9b05a
    'c' => 0x9a4a36
    else => panic("a chart has an unknown letter")
  }
}

expect Chart("t.\nTy").stitch(0, 1, 0x123456) == purl(0x123456)
expect Chart("t.\nTy").stitch(1, 0, 0x123456) is none
