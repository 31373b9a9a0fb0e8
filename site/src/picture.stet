// Draws the world, from the back to the front.
import browser
import graphics
import shading { Camera2d }
import ./blanket { Blanket }
import ./bus_stop
import ./camera { Camera }
import ./cast { Cast }
import ./felt { Collage }
import ./finishing
import ./hoop { Hoop }
import ./paper
import ./trimmings
import ./world { World }

pub fn draw(canvas: HTMLCanvasElement, trip: World, eye: Camera, edit cloth: Blanket) {
  cloth.catch_up(trip.seed, trip.land.courses)
  var frame = graphics.Frame.new(canvas), underneath = Collage()
  finishing.add(edit underneath, trip, eye.laid_out)
  on_top = trimmings.collage(trip, eye.seen(), 1 - eye.laid_out.amount * 8)
  pixel_size = eye.seen().size.y / F32(frame.height)
  (figures, lens) = (Cast(trip), Hoop(trip, eye))
  close_up = lens.magnify(edit frame, figures, pixel_size)
  frame.render_to_screen(shading.white, (edit pass) => {
    pass.camera = eye.seen()
    paper.draw(edit pass, pixel_size, road: 1 - eye.laid_out.amount)
    underneath.draw(edit pass, pixel_size)
    cloth.draw(edit pass, trip, eye.laid_out, pixel_size)
    on_top.draw(edit pass, pixel_size)

    pass.camera = following(eye, 0)
    bus_stop.draw(edit pass, trip.land.yarn.whole[0], pixel_size)

    pass.camera = following(eye, eye.laid_out.strip_at(trip.edge()))
    figures.draw(edit pass, pixel_size)
    lens.draw(edit pass, close_up, pixel_size)
  })
}

// The view in which things keep their places on a strip, wherever it has moved to.
fn following(eye: Camera, strip: Int) -> Camera2d {
  Camera2d { ..eye.seen(), top_left: eye.seen().top_left - eye.laid_out.shift(strip) }
}
