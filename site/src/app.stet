// The page, which moves the world on and draws it once for each frame.
import browser
import gpu
import graphics
import shading { Camera2d, vec2 }
import extra/gestures
import ./blanket { Blanket }
import ./camera
import ./picture
import ./world { World }

// A hidden tab gets no frames, and the bus waits for it.
const longest_step_seconds = 0.5

var screen: HTMLCanvasElement? = none
var has_gpu: Bool? = none
var trip = World(1)
var pointers = gestures.Pointers.new()

// A browser may take its GPU away, as after a long sleep, and then have none for a while.
task find_gpu {
  loop {
    @has_gpu = await gpu.start()
    if @has_gpu == true {
      await gpu.lost()
      @has_gpu = none
    }

    await sleep(2s)
  }
}

task play {
  run while @has_gpu == true and @screen is some(canvas)

  var cloth = Blanket(), last_frame = await Window.next_frame()
  loop {
    now = await Window.next_frame()
    @trip.step(min((now - last_frame) / 1000.0, longest_step_seconds))
    last_frame = now
    graphics.resize_to_display(canvas)
    picture.draw(canvas, @trip, edit cloth)
  }
}

fn seen_by(event: PointerEvent) -> Camera2d {
  camera.riding(@trip.edge(), F32(event.width / event.height))
}

fn press(event: PointerEvent) {
  @pointers.press(event)
  seen = seen_by(event)
  pixel_size = seen.size.y / F32(event.height)
  @trip.grab(seen.top_left + vec2(F32(event.x), F32(event.y)) * pixel_size, 30 * pixel_size)
}

fn drag(event: PointerEvent) {
  motion = @pointers.move(event) else return
  pixel_size = seen_by(event).size.y / F32(event.height)
  if @trip.is_thread_held {
    @trip.pull(vec2(F32(motion.dx), F32(motion.dy)) * pixel_size)
  }
}

fn lift(event: PointerEvent) {
  if @pointers.lift(event) or @trip.is_thread_held { @trip.pluck() }
}

view Page() {
  <main>
    <canvas
      role="img"
      aria-label="A sweater unravels from a bus, and its thread knits the countryside behind."
      on.mount={@screen = element}
      on.pointerdown={press(event)}
      on.pointermove={drag(event)}
      on.pointerup={lift(event)}
      on.pointercancel={lift(event)}
    ></canvas>
    if @has_gpu == false { <p>"This page needs WebGPU."</p> }
  </main>
}
