// The room that things take up in the world, for tests that see what they overlap. It's measured
// by hand, and not taken from the code that draws them.
import shading { Vec2, vec2 }
import ./hoop { Hoop }
import ./world { World }

pub data Rectangle { top_left: Vec2, bottom_right: Vec2 }

pub fn Rectangle.at(point: Vec2) -> Rectangle { Rectangle { top_left: point, bottom_right: point } }

// This is 0 if they touch or overlap.
pub fn Rectangle.gap_to(self, other: Rectangle) -> F32 {
  (other.top_left - @bottom_right).max(@top_left - other.bottom_right).max(Vec2.zero()).length()
}

// Its body, and its luggage.
pub fn bus_parts(trip: World) -> List<Rectangle> {
  [(vec2(-0.5, -27.5), vec2(41.5, 0.5)), (vec2(10.5, -29.5), vec2(23, -27))].map(
    ((from, to)) => Rectangle { top_left: trip.bus_at() + from, bottom_right: trip.bus_at() + to }
  )
}

// Both parts, with a little room to spare.
pub fn around_bus(trip: World) -> Rectangle {
  [body, luggage] = bus_parts(trip) else panic("the bus has two parts")
  Rectangle {
    top_left: body.top_left.min(luggage.top_left) - 0.5,
    bottom_right: body.bottom_right.max(luggage.bottom_right) + 0.5,
  }
}

// This includes the wooden rings.
pub fn outer_radius(lens: Hoop) -> F32 { lens.radius + 1.4 }

pub fn is_under_hoop(area: Rectangle, lens: Hoop) -> Bool {
  area.gap_to(Rectangle.at(lens.center)) <= outer_radius(lens)
}
