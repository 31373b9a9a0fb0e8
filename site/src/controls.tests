// These use the page by its keyboard, and see that the bar under the picture fits.
import test_tabs { BrowserTab, TestColor, css, open_tab, wait }
import ./country { Country }
import ./looking {
  caption, is_at_bus_stop, is_inside, is_on, move_to, open_ride, press_at, ride_for, shows,
}
import ./wool { Wool }

with test_tabs

test "each shortcut does what one click on its button does, however long it's held" {
  (command, pressed) = (commands[each(0..commands.size)], css("[aria-pressed=true], dialog"))
  clicked = open_tab("/")
  clicked.click(command.label)
  held = open_tab("/")
  held.key_down(command.keys)
  for _ in 0..4 {
    expect held.texts(pressed) == clicked.texts(pressed)
    held.key_repeat(command.keys)
  }
}

test "the left arrow looks back along the land" {
  set_time_limit(3m)
  tab = open_ride()
  wait(25s)
  tab.press("left")
  expect tab.is_visible("Back to the bus")
}

fn diagonal(tab: BrowserTab) -> List<TestColor> {
  ride_for(tab, 1s)
  List.filled_by(16, k => tab.color_at(css("canvas"), F64(k * 40), F64(k * 20)))
}

test "the keys reach each far corner that the wheel and a drag do" {
  set_time_limit(5m)
  (keys, from, to) =
    each((["left", "up"], (10, 60), (630, 310)), (["right", "down"], (630, 310), (10, 60)))
  dragged = open_ride()
  wait(25s)
  for _ in 0..5 { dragged.scroll_by(css("canvas"), 0.0, -200.0) }
  for _ in 0..5 {
    press_at(dragged, from.0, from.1)
    move_to(dragged, to.0, to.1)
    dragged.pointer_up()
  }

  wanted = diagonal(dragged)
  dragged.close()

  // The same browser would take up the first tab's trip.
  keyed = open_ride(browser: "other")
  wait(25s)
  for _ in 0..2 { keyed.press("=") }
  for _ in 0..40 {
    for key in keys { keyed.press(key) }
  }

  expect diagonal(keyed) == wanted
}

test "the keys zoom in, and out to the blanket, whichever button has the focus" {
  tab = open_tab("/")
  tab.focus(each("Pause", "Hurry", "Pluck", "Blanket", "Mute", "Drawer", "New sweater"))
  tab.press("=")
  expect tab.is_visible("Back to the bus")
  for _ in 0..3 { tab.press("-") }
  expect is_on(tab, "Blanket")
}

// No stripes have longer names than these two, and no village's is over a letter longer.
fn open_at_longest_caption() -> BrowserTab {
  tab = open_ride(6781)
  tab.press("h")
  wait(20s)
  tab.press("h")
  expect caption(tab) == [
    "The pewter band with white dots unrolls as a long snowfall, at Tension Parva.",
    "Next, the damson band with gold flecks: a starry night. 28 minutes to go.",
  ]
  tab
}

test "a long caption stays on the screen of a phone that's on its side" {
  set_time_limit(3m)
  tab = open_at_longest_caption()
  tab.resize(667, 375)
  next = tab.bounding_box(css(".next"))
  expect next.y + next.height <= 375.0
}

test "at any width, the caption fits in its room, and that and the buttons fit in the bar" {
  set_time_limit(5m)
  tab = open_at_longest_caption()
  var cramped = List<(Int, Text)>()
  for width in 321..1400 by 20 {
    tab.resize(width, 400)
    for (inner, outer) in [
      (".now", "hgroup"), (".next", "hgroup"), ("hgroup", "footer"), (".row", "footer"),
    ] {
      if not is_inside(tab.bounding_box(css(inner)), tab.bounding_box(css(outer))) {
        cramped.push((width, inner))
      }
    }
  }

  expect cramped == []
}

test "the minutes to go change as soon as Hurry is pressed" {
  set_time_limit(3m)
  tab = open_ride(4242)
  wait(10s)
  expect caption(tab)[1].ends_with(" 30 minutes to go.")
  tab.click("Hurry")
  expect caption(tab)[1].ends_with(" 3 minutes to go.")
  wait(100s)
  expect caption(tab)[1].ends_with(" 2 minutes to go.")
  tab.click("Hurry")
  expect caption(tab)[1].ends_with(" 14 minutes to go.")
}

// Whether the top edge of the land is in its place, a second from now.
fn is_sea_calm(tab: BrowserTab) -> Bool {
  ride_for(tab, 1s)
  List
    .filled_by(12, k => 230 + k * 14)
    .all(x => shows(tab, x, 10, Wool.marine.color) or shows(tab, x, 10, Country.sea.contrast.color))
}

// The click leaves the focus on Hurry, which mustn't swallow the other keys once it's disabled.
test "at the sea Hurry is off and unavailable, until another trip begins" {
  set_time_limit(5m)
  tab = open_ride()
  tab.click("Hurry")
  wait(180s)
  expect is_on(tab, "Hurry") and tab.is_enabled("Hurry")
  wait(13s)
  expect caption(tab)[0].starts_with("Castoff, the end of the line")
  expect not is_on(tab, "Hurry") and tab.is_disabled("Hurry")
  tab.press("h")
  expect not is_on(tab, "Hurry")

  wait(30s)
  expect is_on(tab, "Blanket") and tab.is_disabled("Pause")
  tab.press("k")
  expect not is_on(tab, "Pause")
  tab.press("b")
  expect not is_on(tab, "Blanket")
  wait(3s)
  expect is_sea_calm(tab)
  tab.press("p")
  expect not is_sea_calm(tab)

  tab.click("New sweater")
  expect not is_on(tab, "Hurry")
  tab.click("Hurry")
  expect is_on(tab, "Hurry")
  tab.press("h")
  expect not is_on(tab, "Hurry")
}

test "K halts the boarding, the picture says so, and Ride on or a new sweater ends the pause" {
  set_time_limit(3m)
  tab = open_ride(12)
  wait(2s)
  tab.press("k")
  wait(1m)
  expect is_at_bus_stop(tab)
  expect is_on(tab, "Pause") and tab.is_visible("Paused")

  tab.click(each("Ride on", "Pause", "New sweater"))
  expect not is_on(tab, "Pause") and not tab.is_visible("Paused")
  wait(3s)
  expect is_at_bus_stop(tab)
  wait(5s)
  expect caption(tab)[0].contains("ploughed fields")
}

test "Mute lasts through a new sweater, but not a reload" {
  tab = open_tab("/")
  tab.click("Mute")
  expect is_on(tab, "Mute")
  tab.click("New sweater")
  expect is_on(tab, "Mute")
  tab.reload()
  expect not is_on(tab, "Mute")
}
