# The Long Way Unravelled

A sweater snags on a bus shelter. As the bus drives off across a sheet of chart paper, the thread streams out of the door to a pair of needles, which knit it into the countryside. Ribbing becomes ploughed fields, a mustard stripe wheat, a zigzag mountains and a row of white dots a snowfall, with villages such as Much Ravelling along the way. An embroidery hoop magnifies the window, so you can read from the sweater what's coming. After half an hour the collar becomes the sea, where a gull takes the thread for a worm, and the owner at last looks up from the book.

    stet run    # serves it at http://127.0.0.1:8080, for a browser that has WebGPU

| To | Do this |
|-|-|
| Drive ten times as fast | Press Hurry, or H |
| Ripple the hills | Drag the thread and let go. Or tap the picture, or press Pluck or P |
| See the whole trip as one blanket | Press Blanket or B, or zoom out. Tap a place on it to go there |
| Look back, or closer | Drag the land, and scroll or pinch |
| Change the sweater | Press New sweater, or put a number in the address, as in `/?seed=12` |

## Its rules

Each of the sweater's stitches makes six *courses*, which are the land's upright lines of stitches. A course shows its wool unchanged at the top and bottom edges. In between, the ground is mostly shades of its stripe's wool, while the sky, the road, the trees and the houses have colors of their own.

These are proved:

- **The yarn is all one piece.** What's in the land, then the strand, then what's still worn, is always exactly the original sweater. The strand is never empty, and at least a row is always left on the owner (yarn.stet).
- **Colors arrive in the order that they unravel.** Each course's wool is that of the matching stitch of the sweater, and its first and last stitches are that color (land.stet, course.stet).
- **Land once knitted stays as it was.** Knitting adds just the courses that are asked for, up to the end of the trip, and changes none that are there (land.stet).
- **The strand has no gap.** Each piece of it starts where the last one ended, from one given end to the other (strand.stet). That those ends are at the needles and at the sweater's next stitch is only tested.

These are only tested:

- Seeds 0 to 999 make a thousand different sweaters. Each sweater runs from a ribbed hem to the collar, by way of wheat, mountains and snow.
- The trip takes half an hour, or about three minutes in a hurry. Neither hurrying nor plucking changes what's knitted, and the owner reads until the gull tugs.
- The hills join up between countries, and no tree or village is cut by a stripe's border.
- What's drawn. app.tests opens the page on a software GPU, reads its captions, and looks in the picture for the land, a village, the strand, the needles, the bus, the sweater, the hoop, the gull and the blanket.

No test listens to the pluck's note. The page hasn't been run on a real GPU, so its frame rate there isn't known.

## The code

It's all in site/src.

| Part | Files |
|-|-|
| The rules | wool, country, sweater, yarn, course, land |
| What the needles knit | scenery, which uses region, hills, sky, fields, water, motifs, villages, lettering and charts/ |
| What moves | world, which uses strand, twang, ripples and ending; and camera and fold |
| Drawing | picture, which draws the knitting by blanket, garment and fabric, loose yarn by cord, and most of the rest as collages of felt |
| The page | app, ride, controls, narration, sound |

The page uses Stet's look, icons, tooltips, shortcuts and extra/gestures. It leaves extra/zoomable, which scales markup in a frame, since here a camera has to follow the bus and draw the stitches afresh at each size.
