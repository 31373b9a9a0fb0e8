import test_tabs { open_tab, wait }
import ./looking { open_ride, ride_for, shows }
import ./wool { Wool }

with test_tabs

const paper = 0xf3ebd8
const bus_red = 0xc9372f
const book_green = 0x2f6b5a

test "a browser with no GPU is told so" {
  expect open_tab("/").is_visible("This page needs WebGPU.")
}

test "knitted land covers the paper behind a red bus" {
  set_time_limit(3m)
  tab = open_ride()
  ride_for(tab, 20s)
  expect shows(tab, 380, 308, Wool.peat.color) and shows(tab, 440, 308, paper)
  expect shows(tab, 556, 250, bus_red)
  expect shows(tab, 574, 68, book_green)
}

test "a new sweater starts again with bare paper" {
  set_time_limit(3m)
  tab = open_ride()
  ride_for(tab, 60s)
  expect not shows(tab, 40, 308, paper)
  tab.click("New sweater")
  ride_for(tab, 12s)
  expect shows(tab, 40, 308, paper) and not shows(tab, 390, 308, paper)
}

test "each visit gets a seed in its address, and a new sweater gets another" {
  tab = open_tab("/")
  wait(1s)
  first = tab.address()
  expect first.contains("?seed=")
  tab.click("New sweater")
  wait(1s)
  expect tab.address().contains("?seed=") and tab.address() != first
}
