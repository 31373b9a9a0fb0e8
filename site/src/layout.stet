// Where things are. The unit is the height of one of the land's stitches. x runs to the right from
// the first course, and y runs down from the top of the blanket.
import shading { Vec2 }
import ./course

pub const course_width: F32 = 0.8
pub const land_height = F32(course.height)

// The line that wheels and feet stand on.
pub const ground = F32(course.road_bottom) - 1.5

// Whether both parts are numbers, and no further from 0 than `limit`.
pub spec fn is_within(point: Vec2, limit: F32) -> Bool {
  -limit <= point.x <= limit and -limit <= point.y <= limit
}
