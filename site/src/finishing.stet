// What's added to the land once it's laid out as a blanket.
import shading { random, smoothstep, vec2 }
import ./course
import ./dye
import ./felt { Collage }
import ./fold { Fold }
import ./layout { course_width, land_height }
import ./world { World }

pub fn add(edit art: Collage, trip: World, laid_out: Fold) {
  art.opacity = smoothstep(0.4, 0.9, laid_out.amount)
  strip_courses = laid_out.shape.strip_courses()
  for strip in 0..laid_out.shape.strip_count {
    art.origin = laid_out.shift(strip)
    add_plan(edit art, trip, strip, laid_out.shape.strip_width())
    add_fringe(edit art, trip, strip * strip_courses, -1)
    add_fringe(edit art, trip, (strip + 1) * strip_courses - 1, 1)
  }

  art.opacity = 1
}

// The stripes that are still to come are washed in on the paper.
fn add_plan(edit art: Collage, trip: World, strip: Int, strip_width: F32) {
  for place in trip.scenery.regions {
    left = max(F32(place.start) * course_width, F32(strip) * strip_width)
    right = min(F32(place.end) * course_width, F32(strip + 1) * strip_width)
    if left + 2 < right {
      art.box(
        left + 1,
        1,
        right - 1,
        land_height - 1,
        dye.paler(place.wool.color, 58),
        corner: 2,
        material: :paint,
      )
    }
  }
}

// Tassels on one `side` of course `x`, once it has been knitted, in the colors of its stitches.
fn add_fringe(edit art: Collage, trip: World, x: Int, side: F32) {
  end = trip.land.courses.get(x) else return
  for y in 1..course.height by 3 {
    knot = vec2(F32(x) * course_width, F32(y))
    art.stroke(
      knot,
      knot + vec2(side * (11 + random(x + y) * 4), random(x - y) * 4 - 2),
      0.9,
      end.stitches[y].color,
    )
  }
}
