// These drive in several windows by turns, and read the drawer's order.
import test_tabs { BrowserTab, wait }
import ./looking { open_ride }
import ./shelving { listed, stock }

with test_tabs

// Seed 9 was driven by a clock that was weeks fast, and has since been put back.
fn put_clock_back(tab: BrowserTab) { stock(tab, 9, 1000.0, minute: 100_000) }

fn ride(tab: BrowserTab, time: Duration) {
  tab.press("k")
  wait(time)
  tab.press("k")
}

fn order_in(tab: BrowserTab) -> List<Text> {
  tab.press("d")
  seeds = listed(tab).filter(name => name != "In use")
  tab.press("d")
  seeds
}

test "after the clock is put back, the trip that either window drove last is first" {
  set_time_limit(5m)
  first = open_ride(9)
  put_clock_back(first)
  first.visit("/?seed=7&at=1000")
  second = open_ride(4242, at: 1000)
  ride(second, 20s)
  ride(first, 5s)
  for tab in [first, second] { expect order_in(tab) == ["Seed 7", "Seed 4242", "Seed 9"] }
  first.visit("/")
  expect first.address() == "/?seed=7"

  ride(second, 2s)
  expect order_in(second) == ["Seed 4242", "Seed 7", "Seed 9"]
}
