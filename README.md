# The Long Way Unravelled

A sweater snags on a bus shelter. As the bus drives off across a sheet of chart paper, the thread streams out of the door to a pair of needles, which knit it into the countryside. Ribbing becomes ploughed fields, a mustard stripe wheat, a zigzag mountains and a row of white dots a snowfall, with villages such as Much Ravelling along the way. An embroidery hoop magnifies the window, so you can read from the sweater what's coming. After half an hour the collar becomes the sea, where a gull takes the thread for a worm, and the owner at last looks up from the book.

    stet run    # serves it at http://127.0.0.1:8080, for a browser that has WebGPU

| To | Do this |
|-|-|
| Halt the bus, and ride on | Press Pause, or K |
| Drive ten times as fast | Press Hurry, or H |
| Ripple the hills | Drag the thread and let go. Or tap the picture, or press Pluck or P |
| See the whole trip as one blanket | Press Blanket or B, or zoom out. Tap a place on it to go there |
| Look back, or closer | Drag the land, and scroll or pinch. Or use the arrow keys, + and - |
| Change the sweater | Press New sweater, or put a number in the address, as in `/?seed=12` |
| Send a friend to where the bus is | Pause, and press Copy link |
| Take up, start again or forget a trip | Press Drawer, or D. Tab, the up and down arrows, Home and End move about in it, and Escape or D closes it |

## Its rules

Each of the sweater's stitches makes six *courses*, which are the land's upright lines of stitches. A course shows its wool unchanged at the top and bottom edges. In between, much of the ground is in shades of its stripe's wool, while the sky, the road, the trees and the houses have colors of their own.

- **The minutes to go** are the time that the rest of the way takes at the chosen pace, usual or hurried, rounded up. They change as soon as Hurry is pressed, ignore speeding up and braking, and are at least 1 until the bus has stopped at the sea.
- **The seeds are 0 to 999,999.** Any other whole number, however long, stands for its remainder on division by a million, so 19850412 is 850412 and -1 is 999999. If the seed is missing or isn't a whole number, the page opens the unfinished trip that was driven most recently, or else a new one. Neither that nor New sweater picks a kept seed. The address is corrected to show the trip's seed, which adds no step to the browser's history. New sweater does add one, and so does going to another seed from the drawer.
- **Hurry goes off when the bus stops at the sea,** and is unavailable, by button and by H, until another trip begins.
- **A picture that's over a quarter taller than it's wide,** as on an upright phone, has a blanket of twelve strips in place of six. The extra seams may cut through a village. On the ride it has a large hoop on the paper above the land, which comes along when you look back, and shrinks to its place over the bus in the blanket. Turning the phone changes the layout at once, even in mid-fold, and the trip carries on.
- **The bus waits while its tab is hidden,** so that nobody misses the view.
- **Pause halts the bus and the needles at once,** along with boarding, the ending, the smoke and the birds. Plucking, looking about, the blanket and Hurry's setting still work. The bus rides on from a standstill. A trip is *finished* once its ending is over, and can't then be paused.
- **With the view at the bus, the Paused label covers no part of the bus, the thread, the hoop or the knitted name of the village in the caption,** in windows from 321 by 568, either way up. It lies across the sky of a tall picture, and in the top left corner of any other, where it takes the title's place if the window is narrow. The other notes hang below it. While the view is away from the bus, they all lie at the picture's foot. Pausing never shifts the picture. A link that's shown to copy by hand may cover things, and a thread can be dragged under the label.

### Keeping

These must always hold:

- What's kept of a trip never gets shorter, and never goes, except by Start again or Forget on that trip.
- A trip that has been started again or forgotten comes back only if someone drives on in another tab that still has it open.
- The trip that was driven last is first in the drawer, whatever the clock has done.
- A trip that's taken up has exactly the land, strand and sweater of one that was driven there without a break.
- While paused, nothing unravels or is knitted.

The other rules are:

- **The browser keeps one trip for each seed,** from its first course on, and as many as it has room for. A trip that's paused or left comes back at exactly the same place. Otherwise at most two seconds are lost.
- **Opening a kept seed takes its trip up,** paused, with Hurry off and the view at the bus. That includes choosing the trip in use from the drawer. An interrupted ending starts again from the gull's landing, and a finished trip opens on its blanket.
- **The drawer lists the kept trips,** most recently driven first. Playing the ending counts as driving, and so does opening a link to a place. Opening a trip in any other way, or looking at a finished one, doesn't. A trip that's at the sea says "At the sea" until its ending is over. The trip in use waits while the drawer is open, and the ride's keys do nothing.
- **Start again and Forget both ask first,** and take the trip out of the drawer. One that's started again comes back with its first course. The trip in use can't be forgotten.
- **Back and Forward give what a fresh load would,** even if the browser restores the page as it was left. So land that the browser wouldn't keep is gone then too.
- **No tab moves another's bus.** Where two ride one seed, the further trip is kept, a finished one is furthest, and driving either makes it the most recent.
- **Start again and Forget don't reach into other tabs.** One that has that trip open still has its own copy, and puts it back in the drawer if it drives on, but not otherwise.
- **If the browser won't keep a trip,** the ride goes on, and a note on the picture says so until it will. A kept trip that's unreadable or impossible is ignored, and is replaced when its seed is next driven.

The trips are in the browser's local storage, one record of JSON to a seed, which Stet copies to IndexedDB so that they outlast a crash. Beside them are two notes that only a running tab changes. One has the date of the last drive, which the next has to follow, and the other tells another tab's discard from one that comes back after a crash. There are four limits:

- There's room for some 20,000. At 2,000 the ride was still smooth, but at 20,000 it stuttered once a second. With no room even for the notes it stutters more, and a discard that comes back after a crash is taken for another tab's.
- Browsers have no lock on that storage. If two tabs save one seed in the same instant, the further one may be set back by its last second. It mends that a second later, unless it has left the trip by then.
- A Start again or Forget in the last two seconds before a crash may be lost.
- After a crash, the last saves and discards come back a moment after the page opens, and the trip is then opened again, so its old place may show for that moment. A link's trip stays at its place, and is kept there unless a further one comes back. A bare address has chosen its seed by then, so it may open the trip before, if the latest was begun in the last minute, or the bus stop of one that was forgotten then.

### Links

These must always hold:

- A trip that's opened by a link has exactly the land, strand and sweater of one that was driven as far.
- A link's trip is kept, at least as far as its place, or the page says that it isn't.
- Copying a link changes no trip, and opening one changes no other seed's.

The other rules are:

- **Copy link, on the Paused label, copies the page's whole address with the place,** as in `/?seed=4242&at=3000`, and says so. `at` is the number of courses knitted, counting one that's partly showing. Before the first course the link has only the seed. If the browser won't copy, the link is shown to copy by hand, until the bus rides on or another trip opens.
- **A link opens its trip with that many courses,** paused, with Hurry off and the view at the bus. It's kept at once and is first in the drawer, and from then on is a trip like any other. The address is corrected to hold only the seed, which adds no step to the history.
- **`at` is a whole number from 1 to 5,760.** A larger one, however long, means 5,760, which is the sea, where Ride on plays the ending. Any other `at` is ignored, and so is one with no usable seed, but the address is still corrected.
- **A link never shortens a kept trip, or undoes its ending.** The page shows the link's place and puts the trip first in the drawer, and is then like a tab that's behind another: the drawer and a reload have the further trip until this one overtakes it.

### Proved

The proofs are about how a trip, a link or a record is worked out. These gaps apply to all of them:

- That the page uses those answers is only tested: that a button does its job, that the right trip is opened, and that it's drawn and labelled as it should be. No proof covers a shader.
- Nothing about a second tab, a crash or Back is proved.
- No proof says that the code can't panic.

**The sweater and the land**

- **The yarn is all one piece.** What's in the land, then the strand, then what's still worn, is always exactly the original sweater. The strand is never empty, and at least a row is always left on the owner (yarn.stet).
- **Everything comes from one design.** A trip's yarn, its scenery and every stitch of its land follow from its seed, however it's hurried or plucked (world.stet). The owner wears just the stitches that haven't unravelled, in that design's colors (garment.stet).
- **A sweater's stripes run from a ribbed hem to the collar,** with no gap or overlap. Each has only its country's wools, and no two countries share a background (sweater.stet, country.stet). The patterns within a stripe aren't proved. The zigzag and the dots are tested.
- **Colors arrive in the order that they unravel.** Each course's wool is that of the matching stitch of the sweater, and its top two and bottom two stitches are that color (land.stet, course.stet).
- **The next row tells what's coming.** A course's sky, ground, water and road are painted for the stripe that its wool came from. Ribbing, mustard, the zigzag and the dots each get their own kind of ground (world.stet, scenery.stet, fields.stet). What those paintings look like is only tested.
- **Land once knitted stays as it was.** During a trip no course is changed or removed, the bus never backs up, and there are just as many courses as it has passed (world.stet). A button, key or gesture can begin another trip only by opening a seed (app.stet). That none swaps the trip in some other way is only tested.
- **The strand has no gap,** however the thread is pulled and however long the page runs. Each piece of it starts where the last one ended and has a width, and the pieces have the colors of the yarn between the land and the sweater, in order (strand.stet, world.stet, cast.stet). That its ends are at the needles and at the sweater's next stitch is only tested, and so is how far its colors have slid along.

**The ride**

- **The caption names the right stripes.** While the bus is on its way, it names the stripe on the needles and its country, and then the next stripe and its country, if there is one (narration.stet). Its village is only tested, and so is that it names nothing after the sea.
- **The minutes to go are the fewest that would finish the land,** at 30 for the whole way or 3 in a hurry, and are at least 1 until the bus has stopped (world.stet). That the bus really moves, and at those speeds, is only tested.
- **The bus stops just when it reaches the sea, and is never in a hurry there** (world.stet).
- **While paused, nothing unravels or is knitted.** The bus stays where it is, and boarding and the ending wait. Any trip can be paused until it's finished, and none after (world.stet). That the trip waits for the drawer is only tested.
- **Only a finger, a pen or the main mouse button starts a drag or a tap** (ride.stet).

**Keeping**

- **A break leaves no mark.** Any two trips of one seed that have gone equally far have the same sweater, the same yarn in the strand, and the same land, stitch for stitch. A trip that's taken up at a place is exactly there, with Hurry off, and paused unless it's finished (world.stet). That this is the place where you left it is only tested.
- **A save never shortens a trip, or undoes its ending.** It changes only its own seed's record, and is at least as far on as the one that it has just read (kept.stet, shelf.stet). That saves happen at all is only tested, and so is that a record reads back as it was saved.
- **Apart from saves, only Start again and Forget change what's kept,** and only after a yes (app.stet, shelf.stet). That they remove the trip that they asked about is only tested.
- **The drawer's trips are sorted from the latest, and an address with no seed gets the latest that's unfinished,** by the times in their records (kept.stet). A drive's date is later than the last one that any tab has noted, whatever the clock says (shelf.stet). That each drive is dated, noted and saved is only tested.
- **A sweater in the drawer has its design's wools,** and a stitch counts as faded just when the owner no longer wears it (knitwear.stet). The words beside it are only tested.

**Seeds and links**

- **Every trip's seed is from 0 to 999,999.** A whole number of any length is read as its remainder, and no other text is read as a seed (seeds.stet). That the address is corrected, with no step added to the history, is only tested.
- **A new seed is neither the one that it replaces nor that of a kept trip that was found** (app.stet, seeds.stet). Finding the kept trips is only tested.
- **A link names its trip's seed and courses,** and both numbers read back as they were written. Any whole number from 1 up is read as a place, with 5,760 for a larger one, and no other text is (links.stet). Picking the numbers out of the address, and what reaches the clipboard, are only tested.
- **A link's trip has gone exactly that far,** and is paused with Hurry off (ride.stet). So it has the land, strand and sweater of one that was driven there. That it's kept at once, and first in the drawer, is only tested.
- **Copying a link changes no trip, and opening one changes no other seed's.** Only part of this is proved: copying doesn't itself save, resume or drive the trip, and the save of a link's place is to its own seed (paused.stet, keeping.stet, shelf.stet). The rest of copying and of opening is only tested.

That each course's picture is the right height is checked as the page runs.

### Only tested

- Each of the million seeds makes a different sweater, with wheat, mountains and snow. Five of them have their sweater and land pinned, stitch for stitch.
- The trip takes half an hour, or about three minutes in a hurry, and the owner reads until the gull tugs.
- On three whole trips, which have all 14 countries, every course has its country's sky, and every row has its stripe's wool on the ground.
- The hills join up between countries, and no tree or village is cut by a stripe's border.
- The strand stays joined at both ends under random waits, pulls and plucks, and through two whole trips of hard plucking (world.tests). A held thread follows the hand by any path.
- In windows from very tall to very wide, the blanket has every course once, in reading order and in view, with the shelter and the bus. The phone can be turned at any stage of the fold.
- A tall picture's hoop is at least half its width and wholly in view, and keeps off the land and the bus, also as the view pulls back from the bus.
- A tap finds the place that's drawn under it at every stage of either fold, and trembling fingers don't leave the blanket.
- After years of running, the bus, the owner, the smoke and the thread still move in every frame. They skip once in six hours.

What's drawn is tested by opening the page on a software GPU. The first two files here keep a World of their own in step with the page (shadowing.tests), which says what each pixel should show.

- **blanket.tests** reads a pixel from each stitch of 48 courses, apart from those behind smoke or birds. It reads them again after plucking, hurrying, pulling back and losing the GPU. It also reads a second sweater's land across a seam, and some 5,000 places on the finished blanket, before and after losing the GPU, parts of both after a reload, and the land where a link opens. Those check each stitch's color. Whether it's knit, purl or bright is checked in one close-up. On an upright phone it reads the tall blanket, two villages that are tapped on it, and both blankets after a turn in mid-fold.
- **cast.tests** follows the strand piece by piece: at the bus stop, in two wools, in mid-pluck, as the view pulls back, at the collar, past the gull, where a link opens, and in a tall window. In the whole blanket it follows it only as far as the bus's platform, since the rest is too thin to pick out.
- **app.tests** uses the controls, reads the captions, and looks for a village, the needles, the bus, the sweater, the hoop and the gull.
- **keeping.tests** reloads, goes Back and Forward, and fills the storage, and **shelf.tests** drives up to three tabs at once. **returning.tests** imitates a return from the back/forward cache, by sending its events, and compares that with a fresh load. **crashing.tests** imitates a crash, by setting the storage back and then putting it right, and compares what opens with what would have. **ordering.tests** rides in three windows by turns, with the clock right and put back, and reads the drawer's order.
- **arriving.tests** opens links: good and bad ones, over shorter and further trips, beside another tab, with the storage full and after a crash. **paused.tests** copies them, and fits the label to small windows. A stand-in plays the browser that won't copy.
- **covering.tests** compares the Paused label's box with where a World of its own has the bus, the thread, the hoop and the name: at a village, and through a trip's opening in windows of many sizes.
- **drawer.tests** reads the drawer, uses it by keyboard with 200 trips, and fits it to small windows. **knitwear.tests** reads back every stitch of a sweater in it.
- **hoop.tests** measures the hoop and the land on an upright phone.
- **ride.tests** taps and pinches all over the picture, and **controls.tests** uses the keys, and fits the bar to windows from 321 pixels wide.

slow/real_browser.py kills a real Chromium after a discard, shifts its clock and goes Back. It takes some four minutes, so the gate leaves it out.

These were only tried by hand, in Chromium. With 200 trips kept, a finished one was taken up in 0.5 seconds, not counting its drawing, a link to the sea opened in 0.7, and the drawer in 0.2. A trip outlasted killing the browser, even if a link to it was opened next, and the ride worked with storage forbidden. A driving page that really was restored from the back/forward cache didn't bring its forgotten trip back.

No test listens to the pluck's note. The page hasn't been run on a real touch screen or a real GPU, so its frame rate there isn't known.

## The code

It's all in site/src.

| Part | Files |
|-|-|
| The rules | seeds, wool, country, sweater, yarn, course, land, progress, kept, links |
| What the needles knit | scenery, which uses region, hills, sky, fields, water, motifs, villages, lettering and charts/ |
| What moves | world, which uses strand, twang, swing, ripples and ending; and camera and fold |
| Drawing | picture, which draws the knitting by blanket, garment and fabric, loose yarn by cord, and most of the rest as collages of felt |
| The page | app, ride, controls, paused, copier, narration, sound |
| Kept trips | shelf, which is the storage; keeping, which is this tab's use of it; and drawer, which uses label and knitwear |

The page uses Stet's look, icons, tooltips, shortcuts, dialog, toasts, list_keys and extra/gestures. It leaves extra/zoomable, which scales markup in a frame, since here a camera has to follow the bus and draw the stitches afresh at each size. The drawer is a plain Dialog and not a Sheet, which the same upward swipe that scrolls it could push shut. It isn't an extra/data_table, since it's a list of pictures in one fixed order. A link that wasn't copied is in a plain field, and not in a toast or extra/code_view: it has to stay beside Ride on, already selected, and a code view's own Copy button would be refused too.
