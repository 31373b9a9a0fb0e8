// These open links that name a place.
import test_tabs { css, open_tab, wait }
import ./looking {
  at_bobbin_green, caption, expect_caption, is_at_bus_stop, is_on, open_ride, open_spare_tab,
  spare_seed,
}
import ./stocking {
  agree_to, centuries, courses_after, courses_kept, expect_paused_at, kept_of, listed,
  put_clock_back, stock, whereabouts_of,
}

with test_tabs

test "a link opens its trip at that place, where it's kept at once and a reload takes it up" {
  set_time_limit(5m)
  tab = open_ride(spare_seed)
  tab.visit("/?seed=4242&at=3000")
  expect courses_kept(tab, 4242) == 3000.0
  if each(true, false) { tab.reload() }
  expect_caption(tab, at_bobbin_green, 15)
  tab.press("d")
  expect listed(tab) == ["Seed 4242", "In use"]
  expect whereabouts_of(tab, 4242) == ["mountains", "Reached Bobbin Green", "15 minutes to go"]
  tab.press("d")
  expect_paused_at(tab, 4242, 3000.0)
  expect tab.browser_messages() == []
}

test "a link moves its seed's trip on and to the front, and Back finds the other as it was left" {
  set_time_limit(5m)
  tab = open_ride(7)
  wait(20s)
  tab.click("Pause")
  tab.visit("/?seed=4242")
  wait(20s)
  tab.click("Pause")
  left = kept_of(tab, 4242)

  tab.visit("/?seed=7&at=2500")
  expect_caption(tab, "The thistle zigzag unrolls as mountains, at Woolpit.", 17)
  tab.press("d")
  expect listed(tab) == ["Seed 7", "In use", "Seed 4242"]
  expect whereabouts_of(tab, 7)[1] == "Reached Woolpit"
  expect whereabouts_of(tab, 4242)[1..] == ["Reached Much Ravelling", "30 minutes to go"]
  tab.back()
  expect kept_of(tab, 4242) == left
  expect_paused_at(tab, 4242, courses_after(40))
}

test "a place past the sea is the sea, where Ride on plays the ending" {
  set_time_limit(5m)
  tab = open_ride(spare_seed)
  tab.visit("/?seed=4242&at=99999999999999999999999")
  wait(10s)
  expect courses_kept(tab, 4242) == 5760.0 and tab.is_visible("Paused")
  tab.press("d")
  expect whereabouts_of(tab, 4242) == ["the sea", "Reached Castoff", "At the sea"]
  tab.press("d")
  tab.click("Ride on")
  wait(4s)
  expect caption(tab)[0].starts_with("Castoff, the end of the line.")
  wait(6s)
  expect caption(tab)[0] == "Something is tugging at that collar."
  wait(17s)
  tab.press("d")
  expect whereabouts_of(tab, 4242)[2] == "Finished"
}

test "a link shows its place, but never shortens a further trip or undoes an ending" {
  set_time_limit(5m)
  (courses, is_finished) = each((5000.0, false), (5760.0, true))
  tab = open_ride(spare_seed)
  stock(tab, 4242, courses, is_finished: is_finished)
  put_clock_back(tab, 7, by: centuries)
  further = kept_of(tab, 4242)?.progress

  tab.visit("/?seed={each(4242, 1_004_242)}&at=3000")
  wait(2s)
  expect_caption(tab, at_bobbin_green, 15)
  tab.press("d")
  expect listed(tab) == ["Seed 4242", "In use", "Seed 7"]
  tab.press("d")
  tab.click("Ride on")
  wait(3s)
  tab.reload()
  expect kept_of(tab, 4242)?.progress == further and is_on(tab, "Blanket") == is_finished
  expect caption(tab)[0] != at_bobbin_green
}

test "a link doesn't move another tab's bus, and that tab doesn't set the link's trip back" {
  set_time_limit(5m)
  driving = open_ride(4242)
  wait(10s)
  linked = open_tab("/?seed=4242&at=3000")
  wait(5s)
  expect caption(driving)[0].contains("ploughed fields") and not is_on(driving, "Pause")
  expect caption(linked)[0] == at_bobbin_green and courses_kept(linked, 4242) == 3000.0
}

test "a link opens even if the browser won't keep its trip, which is kept once it will" {
  set_time_limit(3m)
  tab = open_spare_tab()
  tab.set_storage_full(true)
  tab.visit("/?seed={each(4242, 1_004_242)}&at=3000")
  wait(2s)
  expect caption(tab)[0] == at_bobbin_green and tab.is_visible("This trip isn't being kept.")
  tab.set_storage_full(false)
  wait(2s)
  expect courses_kept(tab, 4242) == 3000.0 and not tab.is_visible("This trip isn't being kept.")
}

test "a link's place is used once, so starting its trip again goes to the bus stop" {
  set_time_limit(3m)
  tab = open_tab("/?seed=4242&at=3000")
  tab.press("d")
  tab.click("Start again with seed 4242")
  tab.click(css(".confirm-buttons .danger"))
  wait(2s)
  expect is_at_bus_stop(tab) and kept_of(tab, 4242) is none
}

test "a link's trip that another tab has just forgotten or started again doesn't come back" {
  set_time_limit(3m)
  tab = open_tab("/?seed=4242&at=3000")
  wait(2s)
  other = open_tab("/?seed=7")
  other.press("d")
  agree_to(other, "Forget seed 4242")
  if each(true, false) { other.visit("/?seed=4242&at=1") }
  other.close()
  left = kept_of(tab, 4242)
  wait(3s)
  expect kept_of(tab, 4242) == left and left?.progress.courses != 3000.0
}

test "the caption names a village only while it's on the needles, and the drawer from then on" {
  set_time_limit(3m)
  (passing, beyond) = ("ploughed fields, at Much Ravelling.", "ploughed fields.")
  reached: List<Text> = ["ploughed fields", "Reached Much Ravelling", "30 minutes to go"]
  tab = open_tab("/?seed=4242&at=20")
  expect caption(tab)[0].ends_with(beyond)
  tab.press("d")
  expect whereabouts_of(tab, 4242) == ["ploughed fields", "30 minutes to go"]
  for (place, now) in [(21, passing), (96, passing), (97, beyond)] {
    tab.visit("/?seed=4242&at={place}")
    expect caption(tab)[0].ends_with(now)
    tab.press("d")
    expect whereabouts_of(tab, 4242) == reached
  }
}

test "the drawer's last minute begins at 5,568 courses" {
  set_time_limit(3m)
  (place, to_go) = each((5567, "2 minutes to go"), (5568, "1 minute to go"))
  tab = open_tab("/?seed=4242&at={place}")
  tab.press("d")
  expect whereabouts_of(tab, 4242).last() == to_go
}
