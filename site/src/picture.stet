// Draws the world, from the back to the front.
import browser
import graphics
import shading
import ./blanket { Blanket }
import ./camera { Camera }
import ./cast { Cast }
import ./hoop { Hoop }
import ./paper
import ./world { World }

pub fn draw(canvas: HTMLCanvasElement, trip: World, eye: Camera, edit cloth: Blanket) {
  cloth.catch_up(trip.seed, trip.land.courses)
  figures = Cast(trip)
  var frame = graphics.Frame.new(canvas)
  seen = eye.seen()
  pixel_size = seen.size.y / F32(frame.height)
  lens = Hoop(trip)
  close_up = lens.magnify(edit frame, figures, pixel_size)
  frame.render_to_screen(shading.white, (edit pass) => {
    pass.camera = seen
    paper.draw(edit pass, pixel_size)
    cloth.draw(edit pass, trip, pixel_size)
    figures.draw(edit pass, pixel_size)
    lens.draw(edit pass, close_up, pixel_size)
  })
}
