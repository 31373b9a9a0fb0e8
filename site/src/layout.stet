// Where things are. The unit is the height of one of the land's stitches. x runs to the right from
// the first course, and y runs down from the top of the blanket.
import ./course

pub const course_width: F32 = 0.8
pub const land_height = F32(course.height)

// The line that wheels and feet stand on.
pub const ground = F32(course.road_bottom) - 1.5
