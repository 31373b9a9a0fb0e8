// These go Back to a page that the browser restores just as it was left. A test's browser always
// loads a page afresh, so they send that page the events, and another tab plays the pages after it.
import test_tabs { BrowserTab, css, wait }
import ./looking { is_at_bus_stop, is_on, open_ride }
import ./stocking {
  agree_to, courses_after, courses_kept, expect_paused_at, kept_of, stock, what_shows,
}

with test_tabs

// A browser may give a page one more frame after it has said that it's leaving.
fn leave(tab: BrowserTab) {
  tab.fire_event(css("main"), "pagehide")
  wait(500ms)
  tab.hide()
}

// The page is shown before it's told that it's back, and may get a frame in between.
fn come_back(tab: BrowserTab) {
  tab.show()
  wait(500ms)
  tab.fire_event(css("main"), "pageshow")
}

fn leave_4253_driving() -> BrowserTab {
  first = open_ride(4253, at: 3000)
  first.click("Ride on")
  wait(2s)
  leave(first)
  first
}

test "Back doesn't undo Start again" {
  set_time_limit(5m)
  first = leave_4253_driving()
  later = open_ride(7)
  later.press("d")
  agree_to(later, "Start again with seed 4253")
  wait(8s)
  later.click("Pause")
  later.close()
  expect courses_kept(first, 4253) == courses_after(16)

  come_back(first)
  if each(true, false) { first.reload() }
  expect_paused_at(first, 4253, courses_after(16))
}

test "Back doesn't undo Forget" {
  set_time_limit(5m)
  first = leave_4253_driving()
  later = open_ride(7)
  later.press("d")
  agree_to(later, "Forget seed 4253")
  later.close()

  come_back(first)
  wait(3s)
  expect is_at_bus_stop(first)
  expect kept_of(first, 4253) is none and not is_on(first, "Pause")
}

type Left = driving | paused | unkept
type Meanwhile = nothing | forgotten | begun_again | taken_further

test "Back gives what a fresh load would, however the page was left and whatever came after" {
  set_time_limit(10m)
  (left, meanwhile) = (each(Left.all), each(Meanwhile.all))
  first = open_ride(4253, at: 3000)
  first.set_storage_full(left == :unkept)
  for key in ["h", "k"] { first.press(key) }
  wait(2s)
  if left == :paused { first.press("k") }
  leave(first)

  first.set_storage_full(false)
  match meanwhile {
    :nothing => {}
    :forgotten => first.store(:unsent, "trip/4253", none, is_heard: false)
    :begun_again => stock(first, 4253, 14.0)
    :taken_further => stock(first, 4253, 4000.0)
  }

  later = open_ride(4253)
  (fresh, stored) = (what_shows(later), kept_of(later, 4253))
  later.close()

  come_back(first)
  wait(3s)
  expect what_shows(first) == fresh and kept_of(first, 4253) == stored
}
