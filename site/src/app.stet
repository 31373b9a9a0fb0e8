// The page, which moves the world on and draws it once for each frame.
import browser
import gpu
import graphics
import ./blanket { Blanket }
import ./picture
import ./world { World }

// A hidden tab gets no frames, and the bus waits for it.
const longest_step_seconds = 0.5

var screen: HTMLCanvasElement? = none
var has_gpu: Bool? = none
var trip = World(1)

// A browser may take its GPU away, as after a long sleep, and then have none for a while.
task find_gpu {
  loop {
    @has_gpu = await gpu.start()
    if @has_gpu == true {
      await gpu.lost()
      @has_gpu = none
    }

    await sleep(2s)
  }
}

task play {
  run while @has_gpu == true and @screen is some(canvas)

  var cloth = Blanket(), last_frame = await Window.next_frame()
  loop {
    now = await Window.next_frame()
    @trip.step(min((now - last_frame) / 1000.0, longest_step_seconds))
    last_frame = now
    graphics.resize_to_display(canvas)
    picture.draw(canvas, @trip, edit cloth)
  }
}

view Page() {
  <main>
    <canvas
      role="img"
      aria-label="A sweater unravels from a bus, and its thread knits the countryside behind."
      on.mount={@screen = element}
    ></canvas>
    if @has_gpu == false { <p>"This page needs WebGPU."</p> }
  </main>
}
