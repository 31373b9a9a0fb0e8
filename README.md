# The Long Way Unravelled

This is a half-hour bus ride to watch in a browser. A sweater snags on a bus shelter, and as the bus drives off, the thread streams out of the door to a pair of needles, which knit it into the countryside. Ribbing becomes ploughed fields, a mustard stripe wheat, a zigzag mountains and a row of white dots a snowfall. An embroidery hoop magnifies the window, so you can read from the sweater what's coming. At last the collar becomes the sea, where a gull takes the thread for a worm, and the owner looks up from the book.

## Take a ride

You need Stet, and a browser that has WebGPU. In this folder, run:

    stet run

1. Open <http://127.0.0.1:8080/?seed=4242>. The *seed* is the number that designs the sweater. The owner boards, and after ten seconds the caption says "The chestnut ribbing unrolls as ploughed fields, at Much Ravelling."
2. Open <http://127.0.0.1:8080/?seed=4242&at=3000>. The same trip is now paused at Bobbin Green, with 15 minutes to go. `at` counts *courses*, which are the land's upright lines of stitches.
3. Press Ride on and then Hurry, and you reach the sea in about a minute and a half. You can leave at any time, since the browser keeps the trip.

| To | Do this |
|-|-|
| Halt the bus, and ride on | Press Pause, or K. |
| Drive ten times as fast | Press Hurry, or H. |
| Ripple the hills | Drag the thread and let go, tap the picture, or press Pluck or P. Mute silences it. |
| See the whole trip as one blanket | Press Blanket or B, or zoom out. Tap a place on it to go there. |
| Look back, or closer | Drag the land, and scroll or pinch. Or use the arrow keys, + and -. |
| Change the sweater | Press New sweater, or put another seed in the address. |
| Send a friend to where the bus is | Pause, and press Copy link. |
| Take up, start again or forget a trip | Press Drawer, or D. Tab, the up and down arrows, Home and End move about in it, and Escape or D closes it. |

## The rules

### These must always hold

- One unbroken thread joins the sweater to the land, colors arrive in the order that they unravel, and land once knitted stays as it was.
- A trip that's taken up, or opened by a link, has exactly the land, thread and sweater of one that was driven there without a break.
- While paused, nothing unravels or is knitted.
- What's kept of a trip never gets shorter, loses its ending or goes, except by Start again or Forget on that trip. It then comes back only if someone drives on in another tab that still has it open.
- The trip that was driven last is first in the drawer, whatever the clock has done.
- A link's trip is kept, at least as far as its place, or the page says that it isn't.
- Copying a link changes no trip, and opening one changes no other seed's.

### The ride

- **Each of the sweater's stitches makes six courses.** A course shows its wool unchanged at the top and bottom edges. In between, much of the ground is in shades of its stripe's wool, while the sky, the road, the trees and the houses have colors of their own.
- **The minutes to go** are the time that the rest of the way takes at the chosen pace, rounded up. They change as soon as Hurry is pressed, ignore speeding up and braking, and are at least 1 until the bus has stopped at the sea.
- **Hurry goes off when the bus stops at the sea,** and neither its button nor H works until another trip begins.
- **Pause halts the bus and the needles at once,** along with boarding, the ending, the smoke and the birds. Plucking, looking about, the blanket and Hurry's setting still work. The bus rides on from a standstill. A trip is *finished* once its ending is over, and can't then be paused.
- **The bus waits while its tab is hidden or the drawer is open.** In the drawer, the ride's keys do nothing.

### The picture

- **A picture is *tall* if it's over a quarter taller than it's wide.** Its blanket has twelve strips in place of six, and the extra seams may cut through a village. Its hoop is large and lies above the land, comes along when you look back, and shrinks to its place over the bus in the blanket. Turning a phone changes the layout at once, even in mid-fold, and the trip carries on.
- **With the view at the bus, the Paused label covers no part of the bus, the thread, the hoop or the knitted name of the village in the caption,** in windows from 321 by 568, either way up. It lies across the sky of a tall picture, and in the top left corner of any other, where it takes the title's place if the window is narrow. The other notes hang below it. While the view is away from the bus, they all lie at the picture's foot. Pausing never shifts the picture. A link that's shown to copy by hand may cover things, and the thread can be dragged under the label.

### Addresses and links

- **The seeds are 0 to 999,999.** Any other whole number, however long, stands for its remainder on division by a million, so -1 is 999999. If the seed is missing or isn't a whole number, the page opens the unfinished trip that was driven most recently, or else a new one. A new trip, there or from New sweater, never gets a kept seed.
- **A link's `at` is the number of courses that its trip opens with, from 1 to 5,760.** A larger whole number, however long, means 5,760, which is the sea, where Ride on plays the ending. Any other `at` is ignored, and so is one with no usable seed.
- **The address is corrected to show the trip's seed,** and only that if it had an `at`. This adds no step to the browser's history. New sweater does add one, and so does going to another seed from the drawer.
- **A kept trip or a link opens paused,** with Hurry off and the view at the bus. So does the trip in use, if it's chosen from the drawer and is being kept. An interrupted ending starts again from the gull's landing, and a finished trip opens on its blanket.
- **Opening a link counts as driving to its place,** so its trip is kept at once. If that seed has gone further, the page still shows the link's place, and is like a tab that's behind another: the drawer and a reload have the further trip until this one overtakes it.
- **Copy link copies the page's whole address with the place,** and says so. A course that's partly showing counts, and before the first one the link has only the seed. If the browser won't copy, the link is shown to copy by hand, until the bus rides on or another trip opens.
- **Back and Forward give what a fresh load would,** even if the browser restores the page as it was left. So land that the browser wouldn't keep is gone then too.

### Kept trips

- **The browser keeps one trip for each seed,** from its first course on. A trip that's paused or left comes back at exactly the same place. Otherwise at most two seconds are lost.
- **The drawer lists them, most recently driven first.** Playing the ending counts as driving. Opening a trip without a link doesn't, and nor does looking at a finished one. One whose bus has stopped says "At the sea" until its ending is over.
- **Start again and Forget both ask first,** and take the trip out of the drawer. One that's started again comes back with its first course. The trip in use can't be forgotten.
- **No tab moves another's bus,** even by Start again or Forget, so driving on puts a discarded trip back. Where two ride one seed, the further trip is kept, a finished one is furthest, and driving either makes it the most recent.
- **If the browser won't keep a trip,** the ride goes on, and a note on the picture says so until it will. A kept trip that's unreadable or impossible is ignored, and is replaced when its seed is next driven.

### Limits

The trips are in the browser's local storage, which Stet copies to IndexedDB so that they outlast a crash. Two small markers beside them help to date drives and to recover from a crash.

- The browser keeps as many trips as it has room for, which is some 20,000. The ride is smooth with 2,000, but stutters once a second with 20,000. With no room even for the markers it stutters more, and a discard that comes back after a crash is taken for another tab's.
- If two tabs save one seed in the same instant, the further one may be set back by its last second. It mends that a second later, unless it has left the trip by then.
- A Start again or Forget in the last two seconds before a crash may be lost.
- After a crash, the last saves and discards come back a moment after the page opens. The trip is then opened again, so its old place may show for that moment, but a link's trip stays at its place. An address with no seed has chosen one by then. So it may open the trip before, if the latest was begun in the last minute, or the bus stop of one that was forgotten then.

## What's proved

`stet prove` proves how a trip, a link or a record is worked out. That the page uses those answers, and draws them, is only tested. No proof covers a shader, a second tab, a crash or Back, or says that the code can't panic.

| This is proved | This is only tested |
|-|-|
| The land, the thread and what's still worn always add up to the original sweater. The thread is never empty, and at least a row stays on the owner. | |
| A trip's yarn, scenery and land follow from its seed, however it's hurried or plucked. The owner wears just the stitches that haven't unravelled, in their colors. | Each of the million seeds makes a different sweater, with wheat, mountains and snow. |
| The stripes run from a ribbed hem to the collar, with no gap or overlap. Each has only its country's wools, and no two countries share a background. | The zigzag and the dots have their patterns. |
| Each course has the wool of its stitch of the sweater at both edges, and is painted for that stitch's stripe. Ribbing, mustard, the zigzag and the dots each get their own kind of ground. | The paintings look right, the hills join up, and no border cuts a tree or a village. |
| During a trip no course is changed or removed, the bus never backs up, and there are as many courses as it has passed. A control can begin another trip only by opening a seed. | Nothing swaps the trip in another way. |
| However it's pulled, the thread's pieces join end to end, have a width, and have the yarn's colors in order. | Its ends are at the needles and the sweater's next stitch, and its colors slide along. |
| On the way, the caption names the stripe on the needles and the next one, with their countries. | It names the right village, and nothing after the sea. |
| The minutes to go are the fewest that would finish the land, at 30 for the whole way or 3 in a hurry. The bus stops just at the sea, and is never in a hurry there. | The bus moves, and at those speeds. |
| While paused, nothing unravels or is knitted, and boarding and the ending wait. Any trip can be paused until it's finished, and none after. | The trip waits for the drawer and for a hidden tab. |
| Only a finger, a pen or the main mouse button starts a drag or a tap. | Each gesture does its job. |
| Two trips of one seed that have gone equally far have the same sweater, yarn and land. One that's taken up or linked to is exactly at its place, with Hurry off, and paused unless it's finished. | That's the place where you left it. |
| A save changes only its own seed's record, and never shortens the one that it has just read or undoes its ending. A link's place is saved to its own seed. | Saves happen, a link's at once, and they read back. |
| Apart from saves, only Start again and Forget change a kept trip, and only after a yes. Copying a link doesn't itself save, resume or drive one. | They remove the trip that they asked about, and copying or opening a link does nothing else. |
| The drawer is sorted from the latest date, and an address with no seed gets the latest unfinished trip. A drive's date is after the last one marked, whatever the clock says. | Each drive is dated, marked and saved. |
| A sweater in the drawer has its design's wools, and a stitch counts as faded just when it's no longer worn. | The words beside it are right. |
| Every seed is from 0 to 999,999. A whole number of any length is read as a seed, and from 1 up as a place, and no other text is. A link has its trip's seed and courses, and both read back. | The numbers are picked out of the address, it's corrected, and the link is copied. |
| A new seed is neither the one that it replaces nor that of a kept trip that was found. | The kept trips are found. |

That each course's picture is the right height is checked as the page runs.

## What's tested

The rest of the rules are only tested. `stet test` takes about 20 minutes, and `stet test site/src/drawer.tests` runs one file. The tests drive the page in Chromium on a software GPU, in windows of many sizes and up to three tabs at once. They read its pixels back, and compare them with a World of their own. They also pin five seeds' land, stitch for stitch, and see that everything still moves after years of running, though it skips once in six hours.

Those tests can only imitate a crash, a clock that's put back, and Back to a restored page. This script tries them in a real Chromium, and watches the title fade, in about five minutes:

    stet build && slow/real_browser.py site/tmp/site

By hand, with 200 trips kept, a trip or the drawer opened in under a second, and the ride worked with storage forbidden. No test listens to the pluck. The page hasn't been run on a real touch screen or a real GPU, so its frame rate there isn't known.

## The code

It's all in site/src, and each file begins by saying what it's for.

| Part | Files |
|-|-|
| The rules | seeds, wool, country, sweater, yarn, course, land, progress |
| What the needles knit | scenery, which uses region, hills, sky, fields, water, motifs, villages, lettering and charts/ |
| What moves | world, which uses thread, twang, swing, ripples and ending; and camera and fold |
| Drawing | picture, which draws the knitting by blanket, garment and fabric, loose yarn by cord, and most of the rest as collages of felt |
| The page | app, ride, controls, narration, sound; and notes, which places paused on the picture |
| Opening a trip | opening, which reads and corrects the address, and links, which has its form |
| Kept trips | records, trip_store, autosave and recovery; and drawer, which uses whereabouts and knitwear |
| The tests' helpers | looking, stocking, shadowing, pixels and outlines |

The page uses Stet's look, icons, tooltips, shortcuts, dialog, toasts, list_keys and extra/gestures. It leaves extra/zoomable, since a camera has to follow the bus and draw the stitches afresh at each size. The drawer is a plain Dialog, since the swipe that scrolls it could push a Sheet shut, and it's a list of pictures in one order, so it isn't an extra/data_table. A link that wasn't copied is in a plain field, and not in a toast or extra/code_view, since it has to stay selected beside Ride on, and a Copy button would be refused too.
