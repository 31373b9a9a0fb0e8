import test_tabs { css, open_blank_tab, open_tab, wait }

with test_tabs

test "a browser with no GPU is told so" {
  expect open_tab("/").is_visible("This page needs WebGPU.")
}

test "knitted land covers the paper behind a red bus" {
  tab = open_blank_tab()
  tab.add_gpu()
  tab.resize(320, 400)
  tab.set_frame_rate(2)
  tab.visit("/?seed=1")
  bar = 400 - tab.bounding_box(css("canvas")).height.to_int_clamped()
  tab.resize(320, 160 + bar)
  wait(1s)
  expect tab.color_at(css("canvas"), 180.0, 154.0).b > 180
  bus = tab.color_at(css("canvas"), 278.0, 125.0)
  expect bus.r > 170 and bus.g < 80
  wait(10s)
  expect tab.color_at(css("canvas"), 180.0, 154.0).b < 80
  book_in_hoop = tab.color_at(css("canvas"), 287.0, 32.0)
  expect book_in_hoop.r < book_in_hoop.g < 120
}

test "each visit gets a seed in its address, and a new sweater gets another" {
  tab = open_tab("/")
  wait(1s)
  first = tab.address()
  expect first.contains("?seed=")
  tab.click("New sweater")
  wait(1s)
  expect tab.address().contains("?seed=") and tab.address() != first
}
