import test_tabs { css, open_tab, wait }
import ./looking {
  caption, find_down, is_at_bus_stop, is_on, move_to, open_ride, press_at, ride_for, shows,
  wools_along_top,
}
import ./stocking { courses_kept }
import ./wool { Wool }

with test_tabs

const paper = 0xf3ebd8
const bus_red = 0xc9372f
const book_green = 0x2f6b5a
const shelter_green = 0x3f7a64
const sunlight = 0xffd45e
const lettering_red = 0xa81e28
const bird_black = 0x3a3448
const heart_pink = 0xe06070

test "a browser with no GPU is told so" {
  expect open_tab("/").is_visible("This page needs WebGPU.")
}

test "knitted land covers the paper behind a red bus" {
  set_time_limit(3m)
  tab = open_ride()
  ride_for(tab, 20s)
  expect shows(tab, 380, 308, Wool.peat.color) and shows(tab, 440, 308, paper)
  expect shows(tab, 556, 250, bus_red)
  expect shows(tab, 574, 68, book_green)
}

test "a new sweater starts again with bare paper" {
  set_time_limit(3m)
  tab = open_ride()
  ride_for(tab, 60s)
  expect not shows(tab, 40, 308, paper)
  tab.click("New sweater")
  ride_for(tab, 12s)
  expect shows(tab, 40, 308, paper) and not shows(tab, 390, 308, paper)
}

test "it opens with a loop of hem caught on the shelter" {
  set_time_limit(3m)
  tab = open_ride()
  ride_for(tab, 1s)
  expect tab.is_visible("The Long Way Unravelled")
  expect is_at_bus_stop(tab)
  expect shows(tab, 150, 139, shelter_green)
  expect find_down(tab, 222, 230, 240, Wool.peat.color) is not none
  expect shows(tab, 286, 189, Wool.marine.color)
}

test "the first village has a name, a sunrise and birds, and the hoop shows what's to come" {
  set_time_limit(3m)
  tab = open_ride()
  ride_for(tab, 14s)
  expect caption(tab) == [
    "The peat ribbing unrolls as ploughed fields, at Cable End.",
    "Next, the slate zigzag: mountains. 30 minutes to go.",
  ]

  ride_for(tab, 11s)
  expect shows(tab, 178, 102, sunlight) and shows(tab, 136, 222, Wool.poppy.color)
  expect find_down(tab, 139, 280, 300, lettering_red) is not none
  expect find_down(tab, 204, 62, 80, bird_black) is not none
  expect find_down(tab, 442, 68, 80, bus_red) is not none  // This is the knob of a needle.

  // Patterned stripes have a second wool in some columns, so this looks down several.
  var y = 92
  for wool in [Wool.mustard, :pine, :slate] {
    found = [530, 532, 534, 536, 538, 540].filter_map(x => find_down(tab, x, y, 122, wool.color))
    y = found.min() else panic("the hoop has no {wool.name} below {y}")
  }
}

test "the strand can be followed from the needles to the sweater" {
  set_time_limit(3m)
  tab = open_ride()
  ride_for(tab, 25s)
  var y = 158
  for x in 412..512 by 2 {
    y = find_down(tab, x, y - 4, y + 8, Wool.peat.color) else panic("the strand breaks at {x}")
  }

  expect 220 < y < 232
}

test "the thread can be pulled aside, and letting go ripples the land" {
  set_time_limit(3m)
  tab = open_ride()
  ride_for(tab, 25s)
  press_at(tab, 445, 188)
  move_to(tab, 445, 250)
  ride_for(tab, 1s)
  expect find_down(tab, 445, 225, 256, Wool.peat.color) is not none

  columns = List.filled_by(12, k => 230 + k * 14)
  expect columns.all(x => shows(tab, x, 10, Wool.peat.color))
  tab.pointer_up()
  ride_for(tab, 1s)
  expect not columns.all(x => shows(tab, x, 10, Wool.peat.color))
  ride_for(tab, 5s)
  expect columns.all(x => shows(tab, x, 10, Wool.peat.color))
}

test "colors arrive in order, and are still there after the GPU has been lost" {
  set_time_limit(3m)
  tab = open_ride()
  ride_for(tab, 99s)
  expect caption(tab)[0] == "The slate zigzag unrolls as mountains."
  expect wools_along_top(tab, [:peat, :cream, :slate])[..5]
    == [:peat, :cream, :slate, :cream, :slate]

  tab.lose_gpu()
  ride_for(tab, 9s)
  expect wools_along_top(tab, [:peat, :cream, :slate])[..5]
    == [:peat, :cream, :slate, :cream, :slate]
}

test "the view can be dragged back to the shelter, zoomed, and pulled back by a key" {
  set_time_limit(3m)
  tab = open_ride()
  ride_for(tab, 25s)
  press_at(tab, 50, 100)
  move_to(tab, 250, 100)
  tab.pointer_up()
  ride_for(tab, 5s)
  expect shows(tab, 160, 184, shelter_green)

  tab.click("Back to the bus")
  ride_for(tab, 3s)
  expect shows(tab, 556, 250, bus_red) and not tab.is_visible("Back to the bus")
  tab.scroll_by(css("canvas"), 0.0, -200.0)
  expect tab.is_visible("Back to the bus")

  tab.press("b")
  ride_for(tab, 4s)
  expect shows(tab, 70, 59, Wool.peat.color) and shows(tab, 30, 200, paper)
}

test "a hurried trip reaches the sea, the owner notices, and the blanket can be explored" {
  set_time_limit(6m)
  tab = open_ride()
  wait(1s)
  tab.click("Hurry")
  ride_for(tab, 200s)
  expect caption(tab)[0] == "Something is tugging at that collar."
  expect shows(tab, 100, 309, Wool.marine.color)
  expect find_down(tab, 190, 130, 150, sunlight) is not none
  expect shows(tab, 434, 170, Wool.white.color)  // This is the gull.
  expect shows(tab, 538, 104, heart_pink) and shows(tab, 596, 104, book_green)

  ride_for(tab, 30s)
  expect caption(tab) == [
    "It never fitted so well.",
    "437,760 stitches, 12 villages and one thread. Tap the blanket to visit a place.",
  ]
  for strip, wool in [Wool.peat, :pine, :teal, :pewter, :fern, :thistle] {
    expect [68, 74, 80].any(
      x => find_down(tab, x, 54 + strip * 50, 62 + strip * 50, wool.color) is not none
    )
  }

  press_at(tab, 190, 135)
  tab.pointer_up()
  ride_for(tab, 4s)
  expect shows(tab, 320, 308, Wool.mustard.color)
}

test "the next stripe's wool is on its way along the strand, and has its place in the blanket" {
  set_time_limit(3m)
  tab = open_ride()
  wait(1s)
  tab.click("Hurry")
  ride_for(tab, 76s)
  expect caption(tab) == [
    "The mustard stripe unrolls as wheat country.",
    "Next, the raspberry check: tulip fields. 2 minutes to go.",
  ]

  // These are the needle's loops.
  expect find_down(tab, 409, 60, 68, Wool.mustard.color) is not none
  expect find_down(tab, 430, 165, 190, Wool.mustard.color) is not none
  expect find_down(tab, 488, 208, 226, Wool.raspberry.color) is not none

  wait(1s)
  tab.click("Hurry")
  tab.click("Blanket")
  ride_for(tab, 4s)
  expect find_down(tab, 308, 146, 156, bus_red) is not none
  sea_to_come = tab.color_at(css("canvas"), 460.0, 285.0)
  expect sea_to_come.b > sea_to_come.r + 15
}

test "a plain sky still shows its stitches, and smoke rises over the dark fields" {
  set_time_limit(3m)
  tab = open_ride()
  ride_for(tab, 25s)
  sky = List
    .filled_by(16, k => tab.color_at(css("canvas"), F64(40 + k % 4), F64(18 + k / 4)).b)
    .sorted()
  expect sky[0] > 150 and sky[15] - sky[0] > 15
  expect tab.color_at(css("canvas"), 95.0, 208.0).b > 180
}

test "the ending's captions come in order, and the view pulls back after the last" {
  set_time_limit(3m)
  tab = open_ride(4242, at: 5760)
  tab.click("Ride on")
  for (time, now) in [
    (7s, "It looks like a very long worm."),
    (7s, "There was more of this sweater this morning."),
    (4s, "Oh. There it is."),
    (4s, "It never fitted so well."),
  ] {
    wait(time)
    expect caption(tab).filter(line => line != "") == [now] and not is_on(tab, "Blanket")
  }

  wait(5s)
  expect is_on(tab, "Blanket")
  expect caption(tab)[1]
    == "437,760 stitches, 13 villages and one thread. Tap the blanket to visit a place."
}

test "the bus waits while its tab is hidden, and isn't paused when it's shown" {
  set_time_limit(5m)
  tab = open_ride(4242, at: 3000)
  tab.click("Ride on")
  wait(3s)
  tab.hide()
  wait(10m)
  tab.show()
  expect not is_on(tab, "Pause")
  wait(500ms)
  tab.click("Pause")
  expect 3005.0 < courses_kept(tab, 4242) < 3015.0
}
