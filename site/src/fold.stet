// The land is one long ribbon. To be seen whole, it's laid out in strips like lines on a page.
import shading { Vec2, smoothstep, vec2 }
import ./land { trip_courses }
import ./layout { course_width, land_height }

// The shape of the picture. A tall one's blanket has the seams of a wide one's, and more between
// them.
pub table Shape | strip_count: Int {
  wide          | 6
  tall          | 12
}

// `aspect` is the picture's width over its height.
pub fn shape_of(aspect: F32) -> Shape {
  if aspect < 0.8 { :tall } else { :wide }
}

pub fn Shape.strip_courses(self) -> Int {
  // The strips hold the whole trip, with no room to spare.
  claim result * @strip_count == trip_courses

  trip_courses / @strip_count
}

pub fn Shape.strip_width(self) -> F32 { F32(@strip_courses()) * course_width }

pub fn Shape.blanket_size(self) -> Vec2 { vec2(@strip_width(), land_height * F32(@strip_count)) }

// As `amount` goes from 0 to 1, the other strips slide into place around the `anchor`.
pub data Fold { shape: Shape = :wide, amount: F32 = 0, anchor: Int = 0 }

pub fn Fold.strip_at(self, x: F32) -> Int {
  (x / @shape.strip_width()).to_int_clamped(0, @shape.strip_count - 1)
}

// How far a strip has moved from its place in the ribbon.
pub fn Fold.shift(self, strip: Int) -> Vec2 {
  across = -@shape.strip_width() * smoothstep(0.45, 1, @amount)
  vec2(across, land_height * smoothstep(0.1, 0.5, @amount)) * F32(strip - @anchor)
}

// The top left corner of the blanket, once it's laid out.
pub fn Fold.corner(self) -> Vec2 { vec2(@shape.strip_width(), -land_height) * F32(@anchor) }

// How far along the ribbon a place is, by the strip that's now nearest to it.
pub fn Fold.along_ribbon(self, place: Vec2) -> F32 {
  strips = List.filled_by(@shape.strip_count, strip => strip)
  nearest = strips.min_by(strip => (@nearest_on(strip, place) + @shift(strip) - place).length())
    else panic("there are no strips")
  @nearest_on(nearest, place).x
}

// The point of a strip that has moved nearest to a place, measured as it lies in the ribbon.
fn Fold.nearest_on(self, strip: Int, place: Vec2) -> Vec2 {
  top_left = vec2(F32(strip) * @shape.strip_width(), 0)
  (place - @shift(strip)).max(top_left).min(top_left + vec2(@shape.strip_width(), land_height) - 1)
}
