// Helpers for tests that open the page, and look at what it shows.
import test_tabs { BoundingBox, BrowserTab, css, open_blank_tab, open_tab, wait }
import ./pixels { is_shade_of }
import ./seeds { Seed }
import ./wool { Wool }

// At this size each of the land's stitches is four pixels high, and the needles are 408 across.
const canvas_width = 640
const canvas_height = 320

// A tab needs a page before a test can reach its storage or measure its picture. This is the seed
// of such a page. No test rides it, so it's never kept.
pub const spare_seed = 9

pub fn open_spare_tab(browser: Str = "tab") -> BrowserTab {
  open_tab("/?seed={spare_seed}", browser: browser)
}

// Opens the page with a GPU, without which the bus never moves. Seed 1's stripes begin with peat
// ribbing, a slate zigzag and a pine sawtooth.
pub fn open_ride(
  seed: Int = 1,
  has_touch: Bool = false,
  browser: Str = "tab",
  at: Int? = none,
) -> BrowserTab {
  tab = open_blank_tab(browser: browser)
  if has_touch { tab.add_touch_screen() }
  tab.add_gpu()
  tab.set_gpu_drawing(false)
  tab.set_frame_rate(2)
  tab.resize(canvas_width, 600)
  tab.visit(if at is some(place) { "/?seed={seed}&at={place}" } else { "/?seed={seed}" })
  bar_height = 600 - tab.bounding_box(css("canvas")).height.to_int_clamped()
  tab.resize(canvas_width, canvas_height + bar_height)
  tab
}

// Drawing is slow, so only the last second is drawn.
pub fn ride_for(tab: BrowserTab, time: Duration) {
  tab.set_gpu_drawing(false)
  wait(time - 1s)
  tab.set_gpu_drawing(true)
  wait(1s)
}

// Whether a pixel is this color, allowing for the light and shade of its stitch.
pub fn shows(tab: BrowserTab, x: Int, y: Int, wanted: u32) -> Bool {
  is_shade_of(tab.color_at(css("canvas"), F64(x), F64(y)), wanted)
}

// The first pixel that shows a color, going down column `x`.
pub fn find_down(tab: BrowserTab, x: Int, top: Int, bottom: Int, wanted: u32) -> Int? {
  for y in top..bottom {
    if shows(tab, x, y, wanted) { return y }
  }

  none
}

// The runs of these wools along the top of the land, from left to right.
pub fn wools_along_top(tab: BrowserTab, wools: [Wool]) -> List<Wool> {
  var runs = List<Wool>()
  for x in 0..400 by 6 {
    wool = wools.first_where(other => shows(tab, x, 12, other.color)) else continue
    if runs.last() != wool { runs.push(wool) }
  }

  runs
}

pub fn caption(tab: BrowserTab) -> List<Text> { tab.texts(css("hgroup p")) }

// This is seed 4242's caption at 3,000 courses.
pub const at_bobbin_green = "The slate zigzag unrolls as mountains, at Bobbin Green."

pub fn expect_caption(tab: BrowserTab, now: Str, minutes: Int) {
  expect caption(tab)[0] == now and caption(tab)[1].ends_with(" {minutes} minutes to go.")
}

pub fn seed_of(tab: BrowserTab) -> Seed {
  tab.address().cut('=').1?.to_int() else panic("the address has no seed")
}

pub fn is_at_bus_stop(tab: BrowserTab) -> Bool {
  caption(tab) == ["A loop of hem has caught on the shelter.", "It's a very good book."]
}

pub fn press_at(tab: BrowserTab, x: Int, y: Int) {
  move_to(tab, x, y)
  tab.pointer_down()
}

pub fn move_to(tab: BrowserTab, x: Int, y: Int) { tab.point_at(css("canvas"), F64(x), F64(y)) }

pub fn tap_at(tab: BrowserTab, x: Int, y: Int) {
  press_at(tab, x, y)
  tab.pointer_up()
}

pub fn is_on(tab: BrowserTab, button: Str) -> Bool {
  tab.attribute(button, "aria-pressed") == "true"
}

// Whether a pixel is the cream of the chart paper, or one of its faint lines.
pub fn is_paper(tab: BrowserTab, x: Int, y: Int) -> Bool {
  seen = tab.color_at(css("canvas"), F64(x), F64(y))
  seen.r > 205 and seen.g > 205 and 195 < seen.b < seen.g
}

pub fn is_inside(inner: BoundingBox, outer: BoundingBox) -> Bool {
  outer.x <= inner.x <= outer.x + outer.width - inner.width
    and outer.y <= inner.y <= outer.y + outer.height - inner.height
}
