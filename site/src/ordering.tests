// These drive in several windows by turns, and read the drawer's order.
import random
import test_tabs { BrowserTab, wait }
import ./looking { open_ride, spare_seed }
import ./stocking { listed, put_clock_back, stock }

with test_tabs

fn ride(tab: BrowserTab, time: Duration) {
  tab.press("k")
  wait(time)
  tab.press("k")
}

fn order_in(tab: BrowserTab) -> List<Text> {
  tab.press("d")
  seeds = listed(tab).filter(name => name != "In use")
  tab.press("d")
  seeds
}

test "after the clock is put back, the trip that either window drove last is first" {
  set_time_limit(5m)
  first = open_ride(spare_seed)
  put_clock_back(first, 5)
  first.visit("/?seed=7&at=1000")
  second = open_ride(4242, at: 1000)
  ride(second, 20s)
  ride(first, 5s)
  for tab in [first, second] { expect order_in(tab) == ["Seed 7", "Seed 4242", "Seed 5"] }
  first.visit("/")
  expect first.address() == "/?seed=7"

  ride(second, 2s)
  expect order_in(second) == ["Seed 4242", "Seed 7", "Seed 5"]
}

test "whichever windows ride, and for however long, the drawer has the latest first" {
  set_time_limit(40m)
  first = open_ride(spare_seed)
  stock(first, 5, 1000.0)
  if each(false, true) { put_clock_back(first, 5) }
  first.visit("/?seed=1&at=100")
  var windows: List<(Int, BrowserTab)> = [(1, first)], rng = random.new(26)
  for seed in [2, 3] {
    wait(1s)
    windows.push((seed, open_ride(seed, at: 100)))
  }

  var order: List<Int> = [3, 2, 1, 5]
  for _ in 0..15 {
    (seed, tab) = windows[rng.below(3)]
    ride(tab, 500ms * rng.between(1, 12))
    order = [seed] + order.filter(other => other != seed)
    wait(500ms * rng.between(1, 4))
    expect order_in(windows[rng.below(3)].1) == order.map(other => "Seed {other}")
  }
}

test "trips that had to wait for room are in the order that they were driven" {
  set_time_limit(5m)
  windows = [(1, open_ride(spare_seed)), (2, open_ride(spare_seed))]
  for (seed, tab) in windows {
    tab.set_storage_full(true)
    tab.visit("/?seed={seed}&at=100")
  }

  turns = if each(true, false) { windows.reversed() } else { windows[..].list() }
  for (_, tab) in turns { ride(tab, 2s) }
  wait(3s)
  for (_, tab) in windows { tab.set_storage_full(false) }
  wait(3s)
  expect order_in(windows[0].1) == turns.reversed().map(((seed, _)) => "Seed {seed}")
}
