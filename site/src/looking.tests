// Helpers for tests that open the page with a GPU, and look at its picture.
import test_tabs { BrowserTab, css, open_blank_tab, wait }

// At this size each of the land's stitches is four pixels high, and the needles are 408 across.
const canvas_width = 640
const canvas_height = 320

// Seed 1's stripes begin with peat ribbing, a slate zigzag and a pine sawtooth.
pub fn open_ride() -> BrowserTab {
  tab = open_blank_tab()
  tab.add_gpu()
  tab.set_gpu_drawing(false)
  tab.set_frame_rate(2)
  tab.resize(canvas_width, 600)
  tab.visit("/?seed=1")
  bar_height = 600 - tab.bounding_box(css("canvas")).height.to_int_clamped()
  tab.resize(canvas_width, canvas_height + bar_height)
  tab
}

// Drawing is slow, so only the last second is drawn.
pub fn ride_for(tab: BrowserTab, time: Duration) {
  tab.set_gpu_drawing(false)
  wait(time - 1s)
  tab.set_gpu_drawing(true)
  wait(1s)
}

// Whether a pixel is this color, allowing for the light and shade of its stitch.
pub fn shows(tab: BrowserTab, x: Int, y: Int, wanted: u32) -> Bool {
  seen = tab.color_at(css("canvas"), F64(x), F64(y))
  (r, g, b) = (Int(wanted >> 16), Int((wanted >> 8) & 0xff), Int(wanted & 0xff))
  percent = (seen.r + seen.g + seen.b) * 100 / (r + g + b)
  errors = [seen.r - r * percent / 100, seen.g - g * percent / 100, seen.b - b * percent / 100]
  65 <= percent <= 118 and errors.all(error => error.abs() <= 9)
}

// The pixels from `top` down to `bottom` that show a color.
pub fn rows_showing(tab: BrowserTab, x: Int, top: Int, bottom: Int, wanted: u32) -> List<Int> {
  List.filled_by(bottom - top, k => top + k).filter(y => shows(tab, x, y, wanted))
}
