// Colors of wool, written as in CSS. They're mixed in whole numbers, so they come out the same on
// every machine.

const shadow = 0x1a1430
const bleach = 0xfffaee

// Goes from one color to the other as `percent` goes from 0 to 100.
pub fn blend(from: u32, to: u32, percent: Int) -> u32 {
  share = percent.clamp(0, 100)
  var color: u32 = 0
  for shift in [0, 8, 16] {
    (start, end) = (Int((from >> shift) & 0xff), Int((to >> shift) & 0xff))
    color |= u32(start + (end - start) * share / 100) << shift
  }

  color
}

pub fn darker(color: u32, percent: Int) -> u32 { blend(color, shadow, percent) }

pub fn paler(color: u32, percent: Int) -> u32 { blend(color, bleach, percent) }

// Its red, green and blue.
pub fn levels(color: u32) -> (u8, u8, u8) {
  (u8.wrap(color >> 16), u8.wrap(color >> 8), u8.wrap(color))
}

expect blend(0x10ff00, 0x300164, 50) == 0x208032
expect blend(0x123456, 0xabcdef, -5) == 0x123456 and blend(0x123456, 0xabcdef, 120) == 0xabcdef
