// These make gestures on the picture, and see what the page takes them for.
import test_tabs { BrowserTab, css, wait }
import ./looking { caption, is_on, move_to, open_ride, press_at, tap_at }

with test_tabs

// Puts two fingers down side by side, and slides the second until they're `to` pixels apart.
fn start_pinch(tab: BrowserTab, x: Int, y: Int, from: Int, to: Int) {
  tab.finger_down(css("canvas"), F64(x), F64(y))
  tab.finger_down(css("canvas"), F64(x + from), F64(y), finger: 2)
  tab.finger_move(css("canvas"), F64(x + to), F64(y), finger: 2)
}

test "a tap on the lighthouse, which is beside the thread, visits Castoff" {
  set_time_limit(3m)
  tab = open_ride()
  tab.press("h")
  wait(235s)
  expect is_on(tab, "Blanket")
  tap_at(tab, 560, 285)
  expect not is_on(tab, "Blanket")
}

test "a pinch zooms in on the owner, though one finger is on the thread" {
  set_time_limit(3m)
  tab = open_ride(has_touch: true)
  wait(25s)
  start_pinch(tab, 445, 188, 95, 175)
  expect tab.is_visible("Back to the bus")
}

test "a tap anywhere on the blanket leaves it, wherever the bus has got to" {
  set_time_limit(5m)
  tab = open_ride()
  tab.press("h")
  tab.press("b")
  var ignored = List<(Int, Int)>()
  for strip in 0..3 {
    wait(27s)
    for x in 70..570 by 25 {
      tap_at(tab, x, 35 + strip * 50)
      if is_on(tab, "Blanket") { ignored.push((strip, x)) } else { tab.press("b") }
    }
  }

  expect ignored == []
}

test "a pinch anywhere zooms in" {
  set_time_limit(5m)
  tab = open_ride(has_touch: true)
  wait(25s)
  var ignored = List<(Int, Int)>()
  for y in [140, 200] {
    for x in 40..=520 by 60 {
      start_pinch(tab, x, y, 70, 110)
      for finger in [1, 2] { tab.finger_up(finger) }
      if tab.is_visible("Back to the bus") {
        tab.click("Back to the bus")
      } else {
        ignored.push((x, y))
      }

      wait(2s)
    }
  }

  expect ignored == []
}

test "a right click, as to save the picture, leaves the blanket showing" {
  set_time_limit(3m)
  tab = open_ride()
  tab.press("b")
  wait(4s)
  tab.right_click(css("canvas"))
  expect is_on(tab, "Blanket")
}

test "a pinch pulls back to the blanket, though a finger slips a pixel as it ends" {
  set_time_limit(3m)
  tab = open_ride(has_touch: true)
  wait(10s)
  start_pinch(tab, 100, 188, 240, 60)
  wait(500ms)
  tab.finger_move(css("canvas"), 161.0, 188.0, finger: 2)
  expect is_on(tab, "Blanket")
}

test "no gesture, key or button but New sweater changes how far the trip has got" {
  set_time_limit(3m)
  tab = open_ride()
  wait(14s)
  before = caption(tab)
  expect before[0].ends_with("at Cable End.")

  tap_at(tab, 100, 100)
  for x in [445, 200] {
    press_at(tab, x, 188)
    move_to(tab, x + 100, 250)
    tab.pointer_up()
  }

  tab.scroll_by(css("canvas"), 0.0, -200.0)
  for button in ["Back to the bus", "Hurry", "Pluck", "Mute", "Blanket"] { tab.click(button) }
  tap_at(tab, 100, 100)
  for key in ["left", "=", "-", "0", "h", "p", "b", "b"] { tab.press(key) }
  expect caption(tab) == before
}
