// These make gestures on the picture, and see what the page takes them for.
import test_tabs { BrowserTab, css, wait }
import ./looking { is_on, open_ride, tap_at }

with test_tabs

// Puts two fingers down side by side, and slides the second until they're `to` pixels apart.
fn start_pinch(tab: BrowserTab, x: Int, y: Int, from: Int, to: Int) {
  tab.finger_down(css("canvas"), F64(x), F64(y))
  tab.finger_down(css("canvas"), F64(x + from), F64(y), finger: 2)
  tab.finger_move(css("canvas"), F64(x + to), F64(y), finger: 2)
}

test "a tap on the lighthouse, which is beside the thread, visits Castoff" {
  set_time_limit(3m)
  tab = open_ride()
  tab.press("h")
  wait(235s)
  expect is_on(tab, "Blanket")
  tap_at(tab, 560, 285)
  expect not is_on(tab, "Blanket")
}

test "a pinch zooms in on the owner, though one finger is on the thread" {
  set_time_limit(3m)
  tab = open_ride(has_touch: true)
  wait(25s)
  start_pinch(tab, 445, 188, 95, 175)
  expect tab.is_visible("Back to the bus")
}
