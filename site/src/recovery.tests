// These play a crash as Chromium has it. The next page finds the storage as it was a while before,
// and a moment later Stet puts back each trip's key that had changed since, over whatever it holds.
import test_tabs { BrowserTab, TabStorageArea, wait }
import ./looking { at_bobbin_green, caption, is_at_bus_stop, open_ride, open_spare_tab, spare_seed }
import ./stocking {
  agree_to, courses_kept, kept_of, listed, put_clock_back, save_from_another_tab, stock, what_shows,
  whereabouts_of,
}

with test_tabs

data Disk { local: Map<Text, Text>, unsent: Map<Text, Text> }

fn Disk.new(tab: BrowserTab) -> Disk {
  Disk { local: texts_in(tab, :local), unsent: texts_in(tab, :unsent) }
}

fn texts_in(tab: BrowserTab, area: TabStorageArea) -> Map<Text, Text> {
  Map.of(tab.stored_keys(area), key => (key, tab.stored(area, key) else panic("a key has no text")))
}

// `disk` is what had reached the disk by the crash, and `copied` is Stet's copy of the trips.
data Crash { disk: Disk, copied: Map<Text, Text> }

fn Crash.new(tab: BrowserTab, disk: Disk) -> Crash {
  wait(5s)
  Crash { disk, copied: texts_in(tab, :unsent) }
}

fn Crash.open(self, address: Str) -> BrowserTab {
  tab = open_spare_tab(browser: "restarted")
  @open_stale(tab, address)
  @put_back(tab)
  tab
}

fn Crash.open_stale(self, tab: BrowserTab, address: Str) {
  for key, text in @disk.local { tab.store(:local, key, text) }
  for key, text in @disk.unsent { tab.store(:unsent, key, text) }
  tab.visit(address)
  wait(200ms)
}

fn Crash.put_back(self, tab: BrowserTab) {
  for key in Set.of(@disk.unsent.keys() + @copied.keys()) {
    if @disk.unsent.get(key) != @copied.get(key) { tab.store(:unsent, key, @copied.get(key)) }
  }
}

// Seeds 7 and 4242 are on the disk, and the drawer is open.
fn keep_two(is_clock_put_back: Bool = false) -> (BrowserTab, Disk) {
  tab = open_spare_tab()
  if is_clock_put_back { put_clock_back(tab, 5) }
  for address in ["/?seed=7&at=1000", "/?seed=4242&at=5000", "/?seed=7"] {
    wait(1s)
    tab.visit(address)
  }

  tab.press("d")
  (tab, Disk(tab))
}

test "a crash doesn't undo Start again or Forget" {
  set_time_limit(3m)
  (before, disk) = keep_two()
  agree_to(before, each("Start again with seed 4242", "Forget seed 4242"))
  tab = Crash(before, disk).open("/?seed=4242")
  expect is_at_bus_stop(tab) and not tab.is_visible("Paused")
  wait(20s)
  expect kept_of(tab, 4242) is none and courses_kept(tab, 7) == 1000.0
}

test "riding on before the discard comes back doesn't keep the old trip, however slow that is" {
  set_time_limit(5m)
  (before, disk) = keep_two()
  agree_to(before, "Forget seed 4242")
  (crash, tab) = (Crash(before, disk), open_ride(spare_seed, browser: "restarted"))
  crash.open_stale(tab, "/?seed=4242")
  tab.click("Ride on")
  wait(15s)
  crash.put_back(tab)
  wait(3s)
  expect is_at_bus_stop(tab) and kept_of(tab, 4242) is none
}

// What's done in the last minute. None stands for forgetting 4242, and the rest are links.
const last_minutes: List<List<Text?>> = [
  ["/?seed=4242&at=5500"],
  [none],
  [none, "/?seed=4242&at=100"],
  [none, "/?seed=4242&at=5500"],
  ["/?seed=4242&at=5500", none, "/?seed=7&at=2000"],
  ["/?seed=7&at=2000", "/?seed=8&at=10"],
]

// What the page shows, how far 4242 is kept, and the drawer.
fn outcome(tab: BrowserTab) -> (List<Text>, F64?, List<Text>) {
  wait(3s)
  shown = what_shows(tab)
  tab.press("d")
  (shown, kept_of(tab, 4242)?.progress.courses, listed(tab))
}

test "an address opens after a crash just as it would have without one" {
  set_time_limit(5m)
  (tab, disk) = keep_two(is_clock_put_back: each(false, true))
  for deed in each(last_minutes) {
    wait(1s)
    tab.visit(deed else "/?seed=7")
    if deed is none {
      tab.press("d")
      agree_to(tab, "Forget seed 4242")
    }
  }

  address = each("/?seed=4242", "/?seed=4242&at=3000")
  crash = Crash(tab, disk)
  tab.visit(address)
  expect outcome(crash.open(address)) == outcome(tab)
}

test "after a crash, a link to a trip that had just been forgotten is kept at its place" {
  set_time_limit(3m)
  (before, disk) = keep_two()
  agree_to(before, "Forget seed 4242")
  tab = Crash(before, disk).open("/?seed=4242&at=3000")
  wait(15s)
  tab.press("d")
  expect listed(tab) == ["Seed 4242", "In use", "Seed 7"]
  expect whereabouts_of(tab, 4242)[1..] == ["Reached Bobbin Green", "15 minutes to go"]
  tab.reload()
  expect what_shows(tab).last() == "seed=4242&at=3000"
}

test "a link's trip is kept however slowly the discard comes back, or the page says that it isn't" {
  set_time_limit(3m)
  (before, disk) = keep_two()
  agree_to(before, "Forget seed 4242")
  (crash, tab) = (Crash(before, disk), open_spare_tab(browser: "restarted"))
  crash.open_stale(tab, "/?seed=4242&at=3000")
  wait(15s)
  crash.put_back(tab)
  is_full = each(false, true)
  tab.set_storage_full(is_full)
  wait(2s)
  expect kept_of(tab, 4242)?.progress.courses == 3000.0
    or (is_full and tab.is_visible("This trip isn't being kept."))
}

test "a save that comes back after a crash is taken up, but not one that another tab has just made" {
  tab = open_spare_tab()
  if each(true, false) { stock(tab, 4242, 10.0) }
  tab.visit("/?seed=4242")
  wait(200ms)
  stock(tab, 4242, 3228.0, minute: 1)
  words = caption(tab)
  expect words[0] == "The slate zigzag unrolls as mountains." and tab.is_visible("Paused")

  save_from_another_tab(tab, 4242, 5000.0)
  wait(2s)
  expect caption(tab) == words
}

// The browser puts such a save back over whatever the page has written since it opened.
test "a save that comes back after a crash neither sets a link's trip back, nor is shortened" {
  set_time_limit(3m)
  late = each(100.0, 5000.0)
  tab = open_spare_tab()
  stock(tab, 7, 100.0, minute: 2)
  tab.visit("/?seed=4242&at=3000")
  wait(200ms)
  stock(tab, 4242, late, minute: 1)
  wait(1s)
  expect caption(tab)[0] == at_bobbin_green and courses_kept(tab, 4242) == max(late, 3000.0)
  tab.press("d")
  expect listed(tab) == ["Seed 4242", "In use", "Seed 7"]
}
