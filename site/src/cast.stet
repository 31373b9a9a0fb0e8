// Everything that stands on the paper in one frame, gathered so that it can be drawn more than
// once.
import gpu
import graphics { RenderPass }
import ./bus
import ./cord { Piece }
import ./ending
import ./felt { Collage }
import ./garment { Garment }
import ./layout { ground }
import ./needles
import ./world { World }

pub type Cast { behind: Collage, worn: Garment, loose: gpu.Buffer<Piece>, in_front: Collage }

pub fn Cast.new(trip: World) -> Cast {
  Cast {
    behind: behind_sweater(trip),
    worn: Garment(trip.design, trip.land.yarn, trip.hem()),
    loose: gpu.Buffer.of(loose_yarn(trip)),
    in_front: in_front_of_sweater(trip),
  }
}

fn behind_sweater(trip: World) -> Collage {
  var art = Collage()
  needles.add(edit art, trip.thread().land_end, F32(trip.distance) * 2.5)
  art.origin = trip.bus_at()
  bus.add_exhaust(edit art, trip.clock(), trip.haste())
  bus.add_inside(edit art, trip.clock())
  art.origin = trip.hem()
  trip.reader.add_body(edit art, trip.pose())
  art
}

fn loose_yarn(trip: World) -> List<Piece> {
  // Every frame has the whole strand, in the wools that are between the sweater and the land.
  spec drawn = trip.thread().pieces(trip.land.yarn.strand, trip.used_of_stitch())
  claim result.size >= drawn.size and identical(result[result.size - drawn.size..], drawn[..])

  (thread, yarn) = (trip.thread(), trip.land.yarn)
  needles.loops(thread.land_end, yarn.strand[0]) + thread.pieces(yarn.strand, trip.used_of_stitch())
}

fn in_front_of_sweater(trip: World) -> Collage {
  var art = Collage()
  art.origin = trip.hem()
  trip.reader.add_head(edit art, trip.pose())
  trip.reader.add_book(edit art, trip.pose())
  art.origin = trip.bus_at()
  bus.add_body(edit art)
  art.origin.y = ground
  bus.add_wheels(edit art, trip.edge())
  if trip.stopped_for is some(time) {
    ending.add_gull(edit art, trip.thread().point_at(0.24), time)
  }

  art
}

pub fn Cast.draw(self, edit pass: RenderPass, pixel_size: F32) {
  @behind.draw(edit pass, pixel_size)
  @worn.draw(edit pass, pixel_size)
  cord.draw(edit pass, @loose, pixel_size)
  @in_front.draw(edit pass, pixel_size)
}
