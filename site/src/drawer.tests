import test_tabs { BoundingBox, BrowserTab, css, open_tab, wait }
import ./looking {
  caption, is_at_bus_stop, is_inside, is_on, is_paper, open_ride, open_spare_tab, ride_for,
}
import ./stocking {
  agree_to, courses_after, courses_kept, kept_of, listed, save_from_another_tab, stock,
  whereabouts_of,
}

with test_tabs

// This is where seed 4242 is after ten seconds, and a hundred more in a hurry.
const in_mountains = 3228.9

test "the drawer lists the trips from the latest, and the one in use waits until it's closed" {
  set_time_limit(5m)
  tab = open_ride(7)
  stock(tab, 4242, in_mountains)
  wait(1m)
  tab.press("d")
  expect listed(tab) == ["Seed 7", "In use", "Seed 4242"]
  expect whereabouts_of(tab, 7) == ["ploughed fields", "Reached St Merino", "29 minutes to go"]
  expect whereabouts_of(tab, 4242) == ["mountains", "Reached Bobbin Green", "14 minutes to go"]

  for key in ["h", "p", "b", "k", "left"] { tab.press(key) }
  wait(1m)
  expect courses_kept(tab, 7) == courses_after(120)
  tab.press("escape")
  expect listed(tab) == [] and tab.count(css("[aria-pressed=true]")) == 0
  expect not tab.is_visible("Back to the bus")
  wait(2s)
  tab.press("k")
  expect courses_kept(tab, 7) == courses_after(124) and caption(tab)[0].contains("ploughed fields")
}

test "a trip with no course isn't kept, and an empty drawer says what it's for" {
  set_time_limit(3m)
  tab = open_ride(12)
  wait(2s)
  tab.press("k")
  wait(10s)
  for _ in 0..5 {
    tab.click("New sweater")
    expect not is_on(tab, "Pause")
    wait(1s)
  }

  tab.click("Drawer")
  expect listed(tab) == [] and tab.has_text(css("dialog"), "Every trip is kept in this drawer")
}

fn open_drawer_of_three() -> BrowserTab {
  tab = open_spare_tab()
  stock(tab, 7, 250.0, minute: 2)
  stock(tab, 4242, in_mountains, minute: 3)
  stock(tab, 1, 5760.0, minute: 1, is_finished: true)
  tab.visit("/?seed=7")
  tab.click("Drawer")
  tab
}

test "however the drawer is closed, a paused trip stays paused" {
  tab = open_drawer_of_three()
  expect listed(tab) == ["Seed 4242", "Seed 7", "In use", "Seed 1"]
  tab.press(each("escape", "d", "enter"))
  expect listed(tab) == [] and tab.is_visible("Paused") and tab.is_focused("Drawer")
}

test "choosing a trip opens it, and Back returns to the one before and closes the drawer" {
  tab = open_drawer_of_three()
  expect whereabouts_of(tab, 1) == ["the sea", "Reached Castoff", "Finished"]
  tab.click("Seed 1")
  expect tab.address() == "/?seed=1" and listed(tab) == [] and is_on(tab, "Blanket")
  tab.press("d")
  tab.back()
  expect tab.address() == "/?seed=7" and listed(tab) == [] and tab.is_visible("Paused")
}

test "the drawer follows another tab, and choosing the trip in use takes up what's kept of it" {
  tab = open_drawer_of_three()
  save_from_another_tab(tab, 7, 5000.0)
  expect listed(tab) == ["Seed 7", "In use", "Seed 4242", "Seed 1"]
  expect whereabouts_of(tab, 7)[2] == "4 minutes to go"
    and caption(tab)[1].ends_with(" 29 minutes to go.")
  tab.click("Seed 7")
  expect listed(tab) == [] and caption(tab)[1].ends_with(" 4 minutes to go.")
}

test "Start again and Forget do nothing if they're declined" {
  tab = open_drawer_of_three()
  tab.click(each("Forget seed 4242", "Start again with seed 4242"))
  if each(true, false) { tab.click("Keep it") } else { tab.press("escape") }
  expect listed(tab) == ["Seed 4242", "Seed 7", "In use", "Seed 1"]
  expect courses_kept(tab, 4242) == in_mountains and tab.address() == "/?seed=7"
}

test "Start again and Forget send a seed back to the bus stop, and touch no other trip" {
  tab = open_drawer_of_three()
  finished = kept_of(tab, 1)
  expect tab.count("Forget seed 7") == 0
  agree_to(tab, "Start again with seed 4242")
  expect tab.address() == "/?seed=4242" and not is_on(tab, "Pause")
  expect is_at_bus_stop(tab)

  tab.press("d")
  expect listed(tab) == ["Seed 7", "Seed 1"] and whereabouts_of(tab, 7)[2] == "29 minutes to go"
  agree_to(tab, "Forget seed 7")
  expect listed(tab) == ["Seed 1"] and kept_of(tab, 1) == finished

  // The button that had the focus has gone, which mustn't let keys through to the ride.
  for key in ["h", "b", "k", "escape"] { tab.press(key) }
  expect listed(tab) == [] and tab.count(css("[aria-pressed=true]")) == 0
  tab.visit("/?seed=7")
  expect is_at_bus_stop(tab)
}

test "going Back to a trip while asked whether to forget it keeps it" {
  tab = open_drawer_of_three()
  tab.click("Seed 4242")
  tab.press("d")
  tab.click("Forget seed 7")
  tab.back()
  expect tab.count(css("dialog")) == 0 and courses_kept(tab, 7) == 250.0
}

test "the trip in use can be started again, and none of its old land comes back" {
  set_time_limit(5m)
  tab = open_ride(1)
  tab.click("Hurry")
  wait(15s)
  tab.press("d")
  agree_to(tab, "Start again with seed 1")
  wait(3s)
  expect is_at_bus_stop(tab) and kept_of(tab, 1) is none
  ride_for(tab, 9s)
  expect is_paper(tab, 40, 308) and not is_paper(tab, 390, 308)
  tab.press("k")
  expect courses_kept(tab, 1) == courses_after(24)
}

// The first is seed 999800, and the last is 999999.
fn open_drawer_of_200() -> BrowserTab {
  tab = open_spare_tab()
  tab.resize(390, 800)
  for k in 0..200 { stock(tab, 999_800 + k, F64(k * 28 + 100), minute: -k) }
  tab.visit("/?seed=999800")
  tab.press("d")
  tab
}

test "a phone's drawer scrolls to the last of 200 trips, and an impossible one costs no other" {
  set_time_limit(10m)
  tab = open_drawer_of_200()
  expect listed(tab)[0] == "Seed 999800" and tab.count(css(".trip")) < 20
  for _ in 0..2 { tab.scroll_by(css("#trips"), 0.0, 100_000.0) }
  tab.click("Seed 999999")
  expect tab.address() == "/?seed=999999" and caption(tab)[0].contains("the sea")

  record = tab.stored(:unsent, "trip/999800") else panic("it isn't kept")
  tab.store(:unsent, "trip/999800", record.replace(`"courses":100`, `"courses":9999`))
  tab.visit("/?seed=999800")
  expect is_at_bus_stop(tab)
  tab.press("d")
  expect listed(tab)[0] == "Seed 999801"
  expect tab.attribute(css(".trip:has(#trip-999801)"), "aria-setsize") == "199"
}

test "the keyboard alone reaches any trip, and forgets, chooses or starts it again" {
  set_time_limit(10m)
  tab = open_drawer_of_200()
  for (key, seed) in [
    ("tab", 999_800), ("down", 999_801), ("end", 999_999), ("home", 999_800), ("end", 999_999),
    ("up", 999_998),
  ] {
    tab.press(key)
    (name, lining) = (tab.bounding_box("Seed {seed}"), tab.bounding_box(css("#trips")))
    expect tab.is_focused("Seed {seed}") and is_inside(name, lining)
  }

  for key in ["tab", "tab", "enter", "tab", "enter"] { tab.press(key) }
  expect kept_of(tab, 999_998) is none and tab.is_focused("Seed 999999")
  tab.press("enter")
  expect tab.address() == "/?seed=999999" and tab.is_visible("Paused")

  for key in ["d", "down", "tab", "enter", "tab", "enter"] { tab.press(key) }
  expect tab.address() == "/?seed=999800" and kept_of(tab, 999_800) is none
}

test "the drawer and its question fit a narrow window, and a low one" {
  set_time_limit(5m)
  tab = open_drawer_of_three()
  stock(tab, 999_999, 3000.0, minute: 4)
  for (width, height) in [(321, 568), (667, 320), (1280, 800)] {
    tab.resize(width, height)
    wait(1s)
    screen = BoundingBox { x: 0.0, y: 0.0, width: F64(width), height: F64(height) }
    expect is_inside(tab.bounding_box(css(".drawer")), screen)
      and is_inside(tab.bounding_box("Close"), screen)
    expect not tab.overflows_horizontally(css(".front, #trips, .trip .tape"))
    tab.click("Start again with seed 999999")
    expect is_inside(tab.bounding_box(css(".confirm")), screen)
    tab.click("Keep it")
  }
}

test "forgetting the only trip leaves the drawer open, where the ride's keys still do nothing" {
  set_time_limit(3m)
  tab = open_tab("/?seed=7&at=100")
  tab.visit("/?seed=12")
  tab.click("Pause")
  tab.click("Drawer")
  agree_to(tab, "Forget seed 7")
  expect tab.has_text(css("dialog"), "Nothing here yet.")
  for key in ["h", "escape"] { tab.press(key) }
  expect tab.count(css("dialog")) == 0 and not is_on(tab, "Hurry") and is_on(tab, "Pause")
}
