// These type addresses, good and bad, and see which trip opens and how the address is corrected.
import clock { FakeRandom }
import test_tabs { BrowserTab, open_tab, wait }
import ./looking {
  at_bobbin_green, caption, expect_caption, is_at_bus_stop, is_on, open_ride, open_spare_tab,
  seed_of, spare_seed,
}
import ./stocking { courses_kept, kept_of, stock }

with test_tabs

// Each page that this opens gets the same random numbers. So a rehearsal in another browser tells a
// test which seed is going to be drawn.
fn open_with_same_luck(address: Str, browser: Str = "tab") -> BrowserTab {
  with Random = FakeRandom() { open_tab(address, browser: browser) }
}

fn drawn_for_bare_address() -> Seed { seed_of(open_with_same_luck("/", browser: "bare rehearsal")) }

fn drawn_for_new_sweater() -> Seed {
  tab = open_with_same_luck("/?seed={spare_seed}", browser: "button's rehearsal")
  tab.click("New sweater")
  seed_of(tab)
}

test "each visit gets a seed in its address, and a new sweater gets another" {
  tab = open_tab("/")
  wait(1s)
  first = tab.address()
  expect first.contains("?seed=")
  tab.click("New sweater")
  wait(1s)
  expect tab.address().contains("?seed=") and tab.address() != first
}

test "the address is corrected to one of the million seeds, and Back still leaves in one press" {
  (typed, seed) = each(
    ("10789926", 789_926),
    ("19850412", 850_412),
    ("1000000", 0),
    ("-1", 999_999),
    ("-9007199254740993", 259_007),
    ("0", 0),
    ("999999", 999_999),
  )
  tab = open_tab("/?seed=5")
  tab.visit("/?seed={typed}")
  wait(1s)
  expect tab.address() == "/?seed={seed}" and is_at_bus_stop(tab)
  tab.back()
  wait(1s)
  expect tab.address() == "/?seed=5"
}

test "any whole number in the address, however long, stands for its remainder" (
  millions: Int,
  seed: Seed,
) {
  set_time_limit(5m)
  tab = open_tab("/?seed={i128(millions) * 1_000_000 + i128(seed)}")
  wait(1s)
  expect tab.address() == "/?seed={seed}"
}

test "correcting the seed leaves the rest of the address" {
  expect open_tab("/?from=mail&seed=1000007#top").address() == "/?from=mail&seed=7#top"
}

test "the trip is that of the seed in the corrected address" {
  set_time_limit(3m)
  tab = open_ride(each(4242, -995_758))
  wait(10s)
  expect tab.address() == "/?seed=4242"
  expect caption(tab)[0] == "The chestnut ribbing unrolls as ploughed fields, at Much Ravelling."
}

test "a seed that's missing, or isn't a whole number, is picked" {
  tab = open_with_same_luck(each("/", "/?seed=", "/?seed=wool", "/?seed=1.5"))
  wait(1s)
  expect tab.address() == "/?seed={drawn_for_bare_address()}" and is_at_bus_stop(tab)
}

test "an address with no usable seed opens the unfinished trip that was driven last" {
  tab = open_spare_tab()
  stock(tab, 1, 3000.0, minute: 1)
  stock(tab, 2, each(10.0, 5760.0), minute: 3)
  stock(tab, 3, 3000.0, minute: 2)
  stock(tab, 4, 5760.0, minute: 4, is_finished: true)

  // Opening a trip isn't driving it.
  tab.visit("/?seed=1")
  wait(5s)
  tab.visit(each("/", "/?seed=wool"))
  expect tab.address() == "/?seed=2" and tab.is_visible("Paused")
  tab.back()
  expect tab.address() == "/?seed=1"
}

test "a new sweater is another one, even if the luck of the draw is the one that's showing" {
  drawn = drawn_for_new_sweater()
  tab = open_with_same_luck("/?seed={drawn}")
  tab.click("New sweater")
  expect seed_of(tab) == drawn + 1
}

test "neither a bare address nor New sweater picks a kept seed" {
  (for_button, for_bare) = (drawn_for_new_sweater(), drawn_for_bare_address())
  tab = open_with_same_luck("/?seed={spare_seed}")
  for seed in [for_button, for_button + 1, for_bare] { stock(tab, seed, 5760.0, is_finished: true) }
  tab.click("New sweater")
  expect seed_of(tab) == for_button + 2
  expect seed_of(open_with_same_luck("/")) == for_bare + 1
}

test "a friend who opens a kept trip's address starts at the bus stop" {
  tab = open_tab("/")
  stock(tab, 7, 100.0)
  tab.visit("/?seed=7")
  expect tab.is_visible("Paused")
  expect is_at_bus_stop(open_tab(tab.address(), browser: "friend"))
}

test "a link's place is exact to the course, even if its seed has to be corrected" {
  set_time_limit(3m)
  (link, now) = each(
    ("/?seed=7&at=288", "The peat ribbing unrolls as ploughed fields."),
    ("/?seed=1000007&at=289", "The frost band with white dots unrolls as a long snowfall."),
    (
      "/?at=289&from=mail&seed=07#top",
      "The frost band with white dots unrolls as a long snowfall.",
    ),
  )
  tab = open_tab("/?seed=5")
  tab.visit(link)
  expect tab.address() == "/?seed=7" and tab.is_visible("Paused")
  expect_caption(tab, now, 29)
  tab.back()
  expect tab.address() == "/?seed=5"
}

test "any other place is ignored, and leaves the address" {
  set_time_limit(3m)
  link = "/?seed=4242&at{each("=0", "=-5", "=2.5", "=wool", "=", "")}"
  tab = open_tab(link)
  expect tab.address() == "/?seed=4242" and is_at_bus_stop(tab)
  expect not is_on(tab, "Pause") and kept_of(tab, 4242) is none

  stock(tab, 4242, 3000.0)
  before = kept_of(tab, 4242)
  tab.visit(link)
  expect caption(tab)[0] == at_bobbin_green and kept_of(tab, 4242) == before
}

test "a place with no usable seed is ignored, by a new trip and by a kept one" {
  set_time_limit(3m)
  link = each("/?at=3000", "/?seed=wool&at=3000", "/?seed=&at=3000")
  (drawn, tab) = (drawn_for_bare_address(), open_with_same_luck(link))
  expect tab.address() == "/?seed={drawn}" and is_at_bus_stop(tab)
  expect not is_on(tab, "Pause") and kept_of(tab, drawn) is none

  stock(tab, 7, 288.0)
  tab.visit(link)
  expect tab.address() == "/?seed=7" and courses_kept(tab, 7) == 288.0
  expect_caption(tab, "The peat ribbing unrolls as ploughed fields.", 29)
  tab.back()
  expect tab.address() == "/?seed={drawn}"
}
