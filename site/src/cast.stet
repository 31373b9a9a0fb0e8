// Everything that stands on the paper in one frame, gathered so that it can be drawn more than
// once.
import graphics { RenderPass }
import ./bus
import ./bus_stop
import ./felt { Collage }
import ./garment { Garment }
import ./layout { ground }
import ./world { World }

pub type Cast { behind: Collage, worn: Garment, in_front: Collage }

pub fn Cast.new(trip: World) -> Cast {
  Cast {
    behind: behind_sweater(trip),
    worn: Garment(trip.design, trip.land.yarn, trip.hem()),
    in_front: in_front_of_sweater(trip),
  }
}

fn behind_sweater(trip: World) -> Collage {
  var art = Collage()
  bus_stop.add(edit art)
  art.origin = trip.bus_at()
  bus.add_exhaust(edit art, F32(trip.time), 0)
  bus.add_inside(edit art, F32(trip.time))
  art.origin = trip.hem()
  trip.reader.add_body(edit art, trip.stride())
  art
}

fn in_front_of_sweater(trip: World) -> Collage {
  var art = Collage()
  art.origin = trip.hem()
  trip.reader.add_head(edit art, F32(trip.time))
  trip.reader.add_book(edit art, F32(trip.time))
  art.origin = trip.bus_at()
  bus.add_body(edit art)
  art.origin.y = ground
  bus.add_wheels(edit art, trip.edge())
  art
}

pub fn Cast.draw(self, edit pass: RenderPass, pixel_size: F32) {
  @behind.draw(edit pass, pixel_size)
  @worn.draw(edit pass, pixel_size)
  @in_front.draw(edit pass, pixel_size)
}
