# Reviews

## 2027-01-08, after links (7b73ca0)

Two bugs were found. Both need the browser to crash soon after a trip is discarded.

**Tried,** in Chromium with a software GPU: 26 odd addresses (repeated, escaped, signed and 7,000-digit numbers); links over shorter and further trips, in a background tab and with the storage really full; Back and Forward, once from the real back/forward cache and once with a question open; two windows on one seed; killing the browser and then opening a link, two links at once, a seed or the bare address; a refused copy at 321 by 640 in dark mode; the keys after their button has gone; and the first course, a seam and the sea by eye. The built site opened a link to the sea within 1.3 seconds with the processor slowed four times, not counting its drawing. Outside the browser, 400 seeds were knitted to the sea, 20,000 had each village inside one country, and 80 links from hurried, plucked trips gave the same land and yarn as those trips.

### Bugs

Both begin this way, and each was seen twice or more on the built site. Open `/?seed=7&at=1000` and then `/?seed=4242&at=5000`, and quit the browser normally. Start it again, open `/?seed=7`, ride on for 8 seconds, and open the drawer.

**1. After a crash, a link to a trip that had just been forgotten isn't kept, and nothing says so.**

- **Input:** Forget seed 4242, close the drawer, and 10 seconds later kill the browser (`kill -9`). Start it again, and open `/?seed=4242&at=3000`.
- **Right answer:** seed 4242 is first in the drawer at Bobbin Green, and a reload takes it up there. The ticket says that a link's trip is "kept there at once", and README.md that after a crash "a link's trip stays at its place".
- **What it did:** it showed Bobbin Green, paused, with no note that the trip wasn't being kept. But 15 seconds later the drawer had only seed 7, and a reload started 4242 at the bus stop. The address no longer had the place.

**2. A crash undoes Start again or Forget: the discarded trip opens where it used to be.**

- **Input:** Start again with seed 4242, press K at the bus stop, and 3 seconds later kill the browser. Start it again, and open `/?seed=4242`, as restoring the tab would.
- **Right answer:** the bus stop. The question said "Its land is discarded, and the sweater goes back to the bus stop", and README.md says that after a crash the trip is taken up from the last saves.
- **What it did:** it opened paused at the discarded 5,000 courses, with "4 minutes to go", and stayed there, though the drawer didn't list the seed. Ride on then kept it at 5,006, so the discarded trip was back for good. A trip that was forgotten 30 seconds before the crash opened at its old place too.

### For the owner to decide

README.md gives each of these as a rule or a limit. Each was tried, and could hurt someone.

- **A link to an earlier place is never kept.** With 4242 kept at 5,000, open `at=3000`, ride on, pause and reload: the page is at 5,000. Nothing says that this ride isn't being kept, and the drawer's "In use" row shows the other place. So a friend who has finished that seed can't put the link's ride down and take it up. This is README.md's open question.
- **A link to a later place replaces your own, without asking.** With a seed kept at 100, one click on `at=2500` loses that place, and neither Back nor a link to 100 keeps it there again. Only Start again or Forget does. The ticket's case 5 asks for this, but a link to the sea skips someone's whole ride.
- **Start again is undone while another window is driving that seed.** The page goes to the bus stop, but the other window puts its 3,000 courses back at once, so the new ride isn't kept, and nothing says so.
- **After a crash, the bare address can open an older trip.** Seeds 9, 8 and 7 were opened in that order in the last minute, and `/` then opened 9 in place of 7. Nothing was lost.
- **On a narrow phone, the Paused label hides the village's knitted name,** and a link always opens paused. At 321 pixels a friend who's sent to Bobbin Green can read its name only in the caption, until they ride on.

## 2027-01-08, a second look (733a1ab)

Two more bugs were found. Both are rare, and neither needs a crash. The two above weren't tried again.

**Tried,** on the built site in Chromium with a software GPU, mostly with its draw calls skipped between pictures so that frames came at 60 a second: a whole ride in real time with a pluck every five seconds, which reached the sea in 29 minutes 49 seconds with no error; Back to a page that was left driving, paused or hidden; a reload or a quit straight after Forget or Start again, and closing in a hurry; a clock that's put back, and records dated in the years 0 and 9999; double clicks on Forget and on its question; a thread let go over the bar, under the drawer or with two buttons down; emulated fingers, two on one spot and three at once; the keys with Caps Lock, Ctrl or a disabled button; 61 trips by keyboard at 321 by 568; windows from 568 by 260 to 1,800 by 420; no GPU, and a crashed one. Outside the browser, all the million seeds had every village inside one country and off the wide blanket's seams, and every motif inside one country and off the road and the selvedges.

### Bugs

**1. Back can undo Start again or Forget, and put the discarded trip over the new ride.**

- **Input:** in one tab, open `/?seed=4253&at=3000` and ride on. While the bus is driving, go to `/?seed=7&at=500` (by setting `location.href`). In the drawer, start seed 4253 again, agree, and pause after 8 seconds, at 14 courses. Go back two steps, to the first page.
- **Right answer:** 4253 is paused at 14 courses. The question said "Its land is discarded", and README.md lets an old copy come back only from another tab, "if it drives on, but not otherwise". There was no other tab, and nobody rode on.
- **What it did:** it opened paused at the discarded 3,003 courses, and kept those in place of the new ride, with no note. A reload had 3,003 too. With Forget in place of Start again, and one step back, the forgotten trip was kept again at its old place.
- **How often:** only when the browser restores the first page from its back/forward cache. Chromium did that for a driving page in 5 of some 220 tries, and 4 of those went wrong: Start again once, with the drawing on, and Forget three times, with it skipped. A browser that caches such a page more readily may show it more. Pages that were left paused or hidden were restored 11 times in 11, and were right each time.

**2. After the clock is put back, two windows get the drawer's order wrong, and `/` opens the wrong trip.**

- **Input:** with the page's clock an hour fast, open `/?seed=9&at=1000`, close it, and put the clock right. Open `/?seed=7&at=1000` in one window, and then `/?seed=4242&at=1000` in another. Ride 4242 for 20 seconds and pause. Then ride 7 for 5 seconds, pause, open the drawer, and open `/`.
- **Right answer:** seed 7 is first, and `/` opens it. README.md says that the drawer has the "most recently driven first", and that a bare address opens "the unfinished trip that was driven most recently". With a clock that was never fast, the same steps give 7.
- **What it did:** the drawer had 4242, 7 and 9, and `/` opened 4242, in both of two runs. No land was lost.

### For the owner to decide

- **On a small touch screen, the Paused label hides the bus too,** besides the village's name that's noted above. At 321 by 568 it covers the sweater, the thread and most of the bus, and every kept trip and link opens paused. `/?seed=23&at=3` has no hoop yet, so it shows no sweater at all until you ride on.
