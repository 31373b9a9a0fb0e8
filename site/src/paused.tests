// These copy links from the label on a paused trip.
import test_tabs { css, open_tab, wait }
import ./looking { caption, is_inside, open_ride, open_spare_tab, spare_seed }
import ./stocking { courses_after, courses_kept, expect_paused_at, kept_of, listed, stock }

with test_tabs

const site = "https://page.test"

type Refuser {}

Refuser is Copier {
  fn write(self, _text: Str) -> Copier.write { :refused }
}

test "Copy link copies the whole address with the place, says so, and changes no trip" {
  set_time_limit(3m)
  tab = open_spare_tab()
  stock(tab, 4242, each(2999.01, 3000.0))
  stock(tab, 7, 100.0, minute: 1)
  tab.visit("/?seed=4242&from=mail#top")
  before = (kept_of(tab, 4242), kept_of(tab, 7), caption(tab), tab.address())
  expect not tab.is_visible("Link copied.")
  tab.click("Copy link")
  expect tab.copied() == "{site}/?seed=4242&at=3000"
  expect tab.is_visible("Link copied.") and tab.count(css("textarea")) == 0
  wait(3s)
  expect (kept_of(tab, 4242), kept_of(tab, 7), caption(tab), tab.address()) == before
}

test "a link's trip gives that link again, even if a further trip is kept" {
  set_time_limit(3m)
  link = "/?seed=4242&at={each(1, 3000, 5760)}"
  tab = open_spare_tab()
  if each(true, false) { stock(tab, 4242, 5760.0, is_finished: true) }
  tab.visit(link)
  tab.click("Copy link")
  expect tab.copied() == site + link
}

test "a friend's browser opens a copied link with just as many courses" {
  set_time_limit(5m)
  tab = open_ride(4242)
  wait(20s)
  tab.click("Pause")
  tab.click("Copy link")
  expect tab.copied() == "{site}/?seed=4242&at=109" and 108.0 < courses_after(40) < 109.0
  expect_paused_at(tab, 4242, courses_after(40))

  friend = open_tab("/?seed=4242&at=109", browser: "friend")
  expect caption(friend)[0] == "The chestnut ribbing unrolls as ploughed fields."
  expect courses_kept(friend, 4242) == 109.0
}

test "before the first course the link has only the seed, and the drawer stays empty" {
  set_time_limit(3m)
  tab = open_ride(12)
  wait(2s)
  tab.press("k")
  tab.click("Copy link")
  expect tab.copied() == "{site}/?seed=12"
  wait(2s)
  tab.press("d")
  expect listed(tab) == [] and tab.has_text(css("dialog"), "Nothing here yet.")
}

test "a link that the browser won't copy is shown, and Ride on still drives on"
    with Copier = Refuser {} {
  set_time_limit(5m)
  tab = open_ride(spare_seed)
  tab.resize(321, 640)
  tab.visit("/?seed=4242&at=3000")
  tab.click("Copy link")
  expect tab.value(css("textarea")) == "{site}/?seed=4242&at=3000"
  expect tab.is_focused(css("textarea")) and not tab.is_visible("Link copied.")

  // The field keeps the arrow keys, and a click on it doesn't reach the picture.
  tab.click(css("textarea"))
  tab.press("left")
  expect_paused_at(tab, 4242, 3000.0)
  expect tab.count(css("textarea")) == 0
}

test "a link that's shown doesn't stay for another paused trip" with Copier = Refuser {} {
  set_time_limit(3m)
  tab = open_tab("/?seed=4242&at=3000")
  stock(tab, 7, 3000.0)
  tab.click("Copy link")
  expect tab.count(css("textarea")) == 1
  tab.click("Drawer")
  tab.click("Seed 7")
  expect tab.is_visible("Paused") and tab.count(css("textarea")) == 0
}

test "the label, the link and the other notes fit a narrow window, and a low one"
    with Copier = Refuser {} {
  set_time_limit(5m)

  // The label is at the picture's foot if there's no GPU.
  tab = if each(true, false) { open_ride(spare_seed, has_touch: true) } else { open_spare_tab() }
  tab.set_storage_full(true)
  tab.visit("/?seed=999999&at=3000")
  tab.click("Copy link")
  for (width, height) in [(321, 640), (321, 568), (667, 320), (1280, 800)] {
    tab.resize(width, height)
    wait(500ms)
    (picture, label) = (tab.bounding_box(css("canvas")), tab.bounding_box(css(".paused")))
    for note in [".unkept", ".uncopied", ".paused"] {
      expect is_inside(tab.bounding_box(css(note)), picture)
    }

    (ride_on, copy_link) = (tab.bounding_box("Ride on"), tab.bounding_box("Copy link"))
    expect is_inside(ride_on, label) and is_inside(copy_link, label)
    expect ride_on.x < copy_link.x and (ride_on.y - copy_link.y).abs() < 5.0
    expect not tab.overflows_horizontally(css(".paused, .paused button, textarea"))
  }
}

// The label stays at the foot if there's no GPU. covering.tests has its other positions.
test "with the label at the picture's foot, the word that the link was copied is just above it" {
  set_time_limit(3m)
  tab = open_tab("/?seed=4242&at=3000")
  tab.click("Copy link")
  wait(1s)
  for (width, height) in [(321, 640), (667, 320), (1280, 800)] {
    tab.resize(width, height)
    (toast, label) = (tab.bounding_box(css(".toast")), tab.bounding_box(css(".paused")))
    expect is_inside(toast, tab.bounding_box(css("canvas")))
    expect 0.0 <= label.y - (toast.y + toast.height) < 20.0
  }
}
