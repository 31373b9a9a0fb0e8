// These play a crash as Chromium has it. The next page finds the storage as it was a while before,
// and a moment later Stet puts back each trip's key that had changed since, over whatever it holds.
import test_tabs { BrowserTab, TabStorageArea, open_tab, wait }
import ./looking { caption }
import ./shelving { agree_to, courses_kept, kept_of }

with test_tabs

const at_bus_stop = "A loop of hem has caught on the shelter."

data Disk { local: Map<Text, Text>, unsent: Map<Text, Text> }

fn Disk.new(tab: BrowserTab) -> Disk {
  Disk { local: texts_in(tab, :local), unsent: texts_in(tab, :unsent) }
}

fn texts_in(tab: BrowserTab, area: TabStorageArea) -> Map<Text, Text> {
  Map.of(tab.stored_keys(area), key => (key, tab.stored(area, key) else panic("a key has no text")))
}

// `disk` is what had reached the disk by the crash.
fn crash_and_open(before: BrowserTab, disk: Disk, address: Str) -> BrowserTab {
  copied = texts_in(before, :unsent)
  before.close()
  wait(5s)
  tab = open_tab("/?seed=9", browser: "restarted")
  for key, text in disk.local { tab.store(:local, key, text) }
  for key, text in disk.unsent { tab.store(:unsent, key, text) }
  tab.visit(address)
  wait(200ms)
  for key in disk.unsent.keys() + copied.keys() {
    if disk.unsent.get(key) != copied.get(key) { tab.store(:unsent, key, copied.get(key)) }
  }

  tab
}

// Seeds 7 and 4242 are on the disk, and the drawer is open.
fn keep_two() -> (BrowserTab, Disk) {
  tab = open_tab("/?seed=7&at=1000")
  for address in ["/?seed=4242&at=5000", "/?seed=7"] {
    wait(1s)
    tab.visit(address)
  }

  tab.press("d")
  (tab, Disk(tab))
}

test "a crash doesn't undo Start again or Forget" {
  set_time_limit(3m)
  (before, disk) = keep_two()
  agree_to(before, each("Start again with seed 4242", "Forget seed 4242"))
  tab = crash_and_open(before, disk, "/?seed=4242")
  expect caption(tab)[0] == at_bus_stop and not tab.is_visible("Paused")
  wait(20s)
  expect kept_of(tab, 4242) is none and courses_kept(tab, 7) == 1000.0
}
