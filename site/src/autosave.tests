// These put trips down and take them up again, and see what the browser has kept.
import test_tabs { BrowserTab, TestColor, css, wait }
import ./looking { caption, is_at_bus_stop, is_on, open_ride, open_spare_tab, ride_for, seed_of }
import ./stocking {
  centuries, courses_kept, expect_paused_at, hurry_to_mountains, kept_of, listed, put_clock_back,
  stock, whereabouts_of,
}

with test_tabs

const not_kept = "This trip isn't being kept."

test "a paused trip waits, and comes back from a reload at the very same place" {
  set_time_limit(10m)
  tab = open_ride(4242)
  hurry_to_mountains(tab)
  tab.click("Pause")
  halted = courses_kept(tab, 4242)
  expect caption(tab)[0] == "The slate zigzag unrolls as mountains."
  expect caption(tab)[1].ends_with(" 2 minutes to go.")

  tab.set_frame_rate(1)
  wait(5m)
  tab.set_frame_rate(2)
  calm = top_edge(tab)
  expect top_edge(tab) == calm
  tab.press("p")
  expect top_edge(tab) != calm

  tab.click("Hurry")
  wait(5s)
  words = caption(tab)
  expect words[1].ends_with(" 14 minutes to go.") and courses_kept(tab, 4242) == halted

  tab.set_gpu_drawing(false)
  tab.reload()
  wait(2s)
  expect caption(tab) == words and tab.browser_messages() == []
  expect_paused_at(tab, 4242, halted)
}

fn top_edge(tab: BrowserTab) -> List<TestColor> {
  ride_for(tab, 1s)
  List.filled_by(12, k => tab.color_at(css("canvas"), F64(230 + k * 14), 10.0))
}

test "a reload in a hurry loses at most two seconds, and Back and Forward lose nothing" {
  set_time_limit(5m)
  tab = open_ride(4242)
  hurry_to_mountains(tab)
  tab.press("left")
  wait(500ms)

  // The bus has gone 3,245 courses. This is what a tab that died now would leave.
  expect courses_kept(tab, 4242) >= 3245.0 - 64.0
  tab.reload()
  left = courses_kept(tab, 4242)
  expect left >= 3245.0 - 64.0 and tab.is_visible("Paused") and not is_on(tab, "Hurry")
  expect caption(tab)[0] == "The slate zigzag unrolls as mountains."
  expect caption(tab)[1].ends_with(" 14 minutes to go.")

  tab.click("New sweater")
  wait(1s)
  tab.back()
  expect_paused_at(tab, 4242, left)

  tab.forward()
  other = seed_of(tab)
  wait(10.5s)
  tab.back()
  tab.forward()
  expect_paused_at(tab, other, stocking.courses_after(21))

  tab.back()
  expect_paused_at(tab, 4242, courses_kept(tab, 4242))
  tab.visit("/")
  expect_paused_at(tab, 4242, courses_kept(tab, 4242))
}

test "an interrupted ending plays again, and a finished trip opens on its blanket" {
  set_time_limit(5m)
  tab = open_ride(4242)
  tab.click("Hurry")
  wait(201s)
  expect caption(tab)[0] == "Something is tugging at that collar."
  tab.reload()
  wait(10s)
  expect courses_kept(tab, 4242) == 5760.0
  tab.click("Ride on")
  wait(4s)
  expect caption(tab)[0].starts_with("Castoff, the end of the line.")
  wait(6s)
  expect caption(tab)[0] == "Something is tugging at that collar."

  wait(17s)
  finished = kept_of(tab, 4242)
  tab.reload()
  wait(5s)
  expect caption(tab)[0] == "It never fitted so well." and is_on(tab, "Blanket")
  expect tab.is_disabled("Hurry") and tab.is_disabled("Pause") and not tab.is_visible("Paused")
  expect kept_of(tab, 4242) == finished
  tab.visit("/")
  expect tab.address() != "/?seed=4242" and is_at_bus_stop(tab)
}

test "with the storage full a trip drives to the sea, and the page says that it isn't kept" {
  set_time_limit(5m)
  tab = open_ride(4242)
  for seed in 1..=199 { stock(tab, seed, F64(seed)) }
  tab.set_storage_full(true)
  tab.click("Hurry")
  wait(220s)
  expect caption(tab)[0] == "It never fitted so well." and tab.is_visible(not_kept)
  expect kept_of(tab, 4242) is none
  for seed in 1..=199 { expect courses_kept(tab, seed) == F64(seed) }

  tab.set_storage_full(false)
  wait(2s)
  expect not tab.is_visible(not_kept) and kept_of(tab, 4242)?.progress.is_finished == true
}

test "a seed whose trip can't be read starts at the bus stop, and is then kept afresh" {
  set_time_limit(3m)
  tab = open_ride(7)
  tab.store(:unsent, "trip/7", "moths")
  tab.reload()
  expect is_at_bus_stop(tab)
  wait(10s)
  expect courses_kept(tab, 7) > 10.0
}

test "the trip that was driven last is the latest, even if the clock has been put back" {
  set_time_limit(3m)
  tab = open_ride(7)
  put_clock_back(tab, 8, by: centuries)
  wait(8s)
  tab.visit("/")
  expect tab.address() == "/?seed=7"
}

test "choosing the trip in use doesn't set it back while the browser is refusing it" {
  set_time_limit(3m)
  tab = open_ride(4242, at: 3000)
  tab.set_storage_full(true)
  for button in ["Ride on", "Hurry"] { tab.click(button) }
  wait(20s)
  tab.click("Drawer")
  expect whereabouts_of(tab, 4242)[1..] == ["Reached Bobbin Green", "15 minutes to go"]
  tab.click("Seed 4242")
  wait(1s)
  expect listed(tab) == [] and caption(tab)[0].contains("the lakes")
  expect is_on(tab, "Hurry") and not is_on(tab, "Pause") and tab.is_visible(not_kept)
}

// People's browsers hold these very texts, so their form must never change.
test "what's in the browser's storage is read and written in the form that it always has had" {
  set_time_limit(3m)
  record_of_7 = `{"seed":7,"progress":{"courses":1000,"is_finished":false},"cast_on":"2027-04-01T09:00:00.000252Z","driven":"2027-04-01T09:00:00.000252Z"}`
  record_of_4242 = `{"seed":4242,"progress":{"courses":3000,"is_finished":false},"cast_on":"2027-04-01T09:00:01.000252Z","driven":"2027-04-01T09:00:01.000252Z"}`
  era = "6a3bb0b6-8104-4b93-a81b-70cc762ab8d1"
  tab = open_spare_tab()
  tab.store(:unsent, "trip/7", record_of_7.pad_end(176))
  tab.store(:unsent, "trip/4242", record_of_4242.pad_end(176))
  tab.store(:local, "era", era)
  tab.store(:local, "driven", "1806570001000252")

  tab.visit("/")
  expect tab.address() == "/?seed=4242" and tab.is_visible("Paused")
  expect caption(tab)[0].ends_with("at Bobbin Green.")
  tab.press("d")
  expect listed(tab) == ["Seed 4242", "In use", "Seed 7"]
  expect whereabouts_of(tab, 4242).last() == "15 minutes to go"
  expect whereabouts_of(tab, 7).last() == "25 minutes to go"

  // The page's clock is behind those dates, so this drive is dated a millisecond after the last.
  tab.visit("/?seed=7&at=1000")
  expect tab.stored(:unsent, "trip/7")
    == record_of_7.replace(`00.000252Z"}`, `01.001252Z"}`).pad_end(176)
  expect tab.stored_keys(:local).sorted() == ["driven", "era"] and tab.stored(:local, "era") == era
  expect tab.stored(:local, "driven") == "1806570001001252"
}
