// The land that has been knitted so far. It only ever grows, one course at a time.
import ./course { Course, courses_per_stitch }
import ./scenery { Scenery }
import ./sweater { Sweater }
import ./yarn { Yarn, trip_stitches }

pub const trip_courses = trip_stitches * courses_per_stitch

pub type Land { pub readonly yarn: Yarn, pub readonly courses: List<Course> }
  // The land has used just the wool that the yarn has given up.
  claim @yarn.knitted.size == @courses.size / courses_per_stitch and @courses.size <= trip_courses
  // Colors arrive in exactly the order that they unravel.
  claim every x in 0..@courses.size { @courses[x].wool == @yarn.whole[x / courses_per_stitch] }

pub fn Land.new(snagged: Sweater) -> Land {
  claim result.yarn.whole == snagged.stitches and result.courses.is_empty()

  Land { yarn: Yarn(snagged), courses: [] }
}

// Knits until there are `goal` courses, or the trip is over.
pub fn Land.knit_to(edit self, goal: Int, scenery: Scenery) {
  claim @courses.size == max(old @courses.size, min(goal, trip_courses))
  claim @yarn.whole == old @yarn.whole
  claim every x in old @courses.size..@courses.size {
    @courses[x].shows(scenery.picture(x, @courses[x].wool))
  }

  // Land once knitted stays as it was.
  claim every x in 0..old @courses.size { @courses[x] == (old @courses)[x] }

  while @courses.size < min(goal, trip_courses) { @knit_course(scenery) }
}

fn Land.knit_course(edit self, scenery: Scenery) {
  proved require @courses.size < trip_courses

  wool = @yarn.strand[0]
  @courses.push(Course(wool, scenery.picture(@courses.size, wool)))
  if @courses.size % courses_per_stitch == 0 { @yarn.pull() }
}
