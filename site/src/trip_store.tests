// These have several tabs share the browser's kept trips.
import test_tabs { BrowserTab, wait }
import ./looking { caption, open_ride }
import ./stocking {
  agree_to, courses_after, courses_kept, expect_paused_at, kept_of, listed, stock,
}

with test_tabs

test "a tab that's behind isn't moved by one that's ahead, and doesn't shorten its trip" {
  set_time_limit(10m)
  first = open_ride(4242)
  wait(20s)
  first.click("Pause")
  first.hide()

  second = open_ride(4242)
  second.click("Ride on")
  second.click("Hurry")
  wait(100s)
  for button in ["Pause", "Hurry"] { second.click(button) }
  (furthest, words) = (courses_kept(second, 4242), caption(second))
  expect words[0].contains("mountains")
  second.close()

  first.show()
  expect caption(first)[0].contains("ploughed fields")
  first.click("Ride on")
  wait(10s)
  expect caption(first)[0].contains("ploughed fields")
  first.reload()
  expect caption(first) == words
  expect_paused_at(first, 4242, furthest)
}

test "three tabs that drive at once never shorten a trip, even as one overtakes another" {
  set_time_limit(5m)
  (steady, other) = (open_ride(7), open_ride(8))
  wait(8s)
  hurried = open_ride(7)
  wait(4s)
  hurried.click("Ride on")
  hurried.click("Hurry")
  var before = [0.0, 0.0]
  for _ in 0..12 {
    wait(1s)
    now = [courses_kept(other, 7), courses_kept(steady, 8)]
    expect now[0] > before[0] and now[1] > before[1]
    before = now
  }

  expect before[0] > 340.0 and caption(steady)[0].contains("ploughed fields")
}

fn open_and_halt(by_hiding: Bool = false) -> BrowserTab {
  tab = open_ride(7)
  wait(8.5s)
  if by_hiding { tab.hide() } else { tab.click("Pause") }
  expect courses_kept(tab, 7) == courses_after(17)
  tab
}

test "a trip that another tab has forgotten or started again comes back only by driving on" {
  set_time_limit(5m)
  tab = open_and_halt()
  if each(true, false) {
    stock(tab, 7, 1.0)
  } else {
    tab.store(:unsent, "trip/7", none, is_heard: false)
  }

  left = kept_of(tab, 7)
  for key in ["h", "p", "b"] { tab.press(key) }
  tab.hide()
  tab.show()
  wait(3s)
  expect kept_of(tab, 7) == left

  tab.click("Ride on")
  wait(2s)
  expect courses_kept(tab, 7) > courses_after(17)
}

test "a trip that another tab forgets as soon as it's opened stays paused, and out of the drawer" {
  set_time_limit(5m)
  first = open_ride(4242, at: 3000)
  if each(true, false) { first.reload() }
  second = open_ride(7)
  wait(2s)
  second.press("d")
  agree_to(second, "Forget seed 4242")
  wait(15s)
  expect caption(first)[0].ends_with("at Bobbin Green.") and first.is_visible("Paused")
  expect listed(second) == []

  first.click("Ride on")
  wait(2s)
  expect listed(second) == ["Seed 4242"] and courses_kept(second, 4242) > 3000.0
}

test "leaving a trip that another tab has forgotten doesn't bring it back" {
  set_time_limit(5m)
  is_hidden = each(true, false)
  tab = open_and_halt(by_hiding: is_hidden)
  tab.store(:unsent, "trip/7", none)
  if is_hidden { tab.reload() } else { tab.click("New sweater") }
  wait(2s)
  expect kept_of(tab, 7) is none
}

test "a save that another tab wrote over in the same instant is made again" {
  set_time_limit(3m)
  tab = open_and_halt()
  saved = kept_of(tab, 7) else panic("nothing is kept")
  tab.store(:unsent, "trip/7", Kept { ..saved, progress: Progress { courses: 9.0 } }.record())
  wait(1s)
  expect kept_of(tab, 7) == saved
}
