// The page, which moves the world on and draws it once for each frame.
import browser
import gpu
import graphics
import widgets/dialog
import widgets/shortcuts
import ./blanket { Blanket }
import ./controls { Controls }
import ./copier { BrowserCopier, Copier }
import ./drawer { Drawer }
import ./notes { Notes, Toasts }
import ./opening { Opener }
import ./picture
import ./ride
import ./trip_store
import ./world

with Copier = BrowserCopier {}

// A World keeps its land, and only these two functions make another World.
claim never uses world.World.new except [ride.before_boarding, opening.open]

// No button, key or gesture begins another trip, unless it changes the seed or opens it again.
claim never uses ride.begin except [opening.Opener]

// What's kept changes only by an offer, which never shortens it, or once someone has agreed to
// start a trip again or forget it. The store's markers are in another area.
claim never uses Storage.set except [
  trip_store.offer,
  trip_store.discard,
  trip_store.join_era,
  trip_store.date_drive,
]

claim never uses trip_store.discard except [drawer.start_again, drawer.forget]
claim before trip_store.discard(_) { dialog.confirm returned true }

// A hidden tab gets no frames, and the bus waits for it.
const longest_step_seconds = 0.5

var screen: HTMLCanvasElement? = none
var has_gpu: Bool? = none

// A browser may take its GPU away, as after a long sleep, and then have none for a while.
task find_gpu {
  loop {
    @has_gpu = await gpu.start()
    if @has_gpu == true {
      await gpu.lost()
      @has_gpu = none
    }

    await sleep(2s)
  }
}

task play {
  run while @has_gpu == true and @screen is some(canvas)

  var cloth = Blanket(), last_frame = await Window.next_frame()
  loop {
    now = await Window.next_frame()
    graphics.resize_to_display(canvas, most_pixels: 3_000_000)
    aspect = F32(max(canvas.width, 1)) / F32(max(canvas.height, 1))
    seconds = min((now - last_frame) / 1000.0, longest_step_seconds)
    ride.step(if drawer.is_open { 0.0 } else { seconds }, aspect)
    last_frame = now
    picture.draw(canvas, ride.trip, ride.eye, edit cloth)
  }
}

// The seed is kept in the address, so that a sweater can be shared.
view Page(edit seed: Text? = none) at "/" {
  var keys = shortcuts.Listener()
  live notes_position = notes.position(has_picture: @has_gpu != false)

  fn press_key(event: KeyEvent) {
    if drawer.is_open { return }
    if @keys.press(event, controls.commands) is some(deed) and not event.repeat {
      controls.perform(deed)
    }

    ride.look_by_key(event)
  }

  <main class="light" on.keydown={press_key(event)}>
    <Opener seed={edit @seed} on.open={drawer.close()}/>
    <title>"The Long Way Unravelled"</title>
    <h1 class.faded={ride.trip.distance > 0.0}>"The Long Way Unravelled"</h1>
    <canvas
      role="img"
      aria-label="A sweater unravels from a bus, and its thread knits the countryside behind."
      on.mount={@screen = element}
      on.pointerdown={ride.press(event)}
      on.pointermove={ride.drag(event)}
      on.pointerup={ride.lift(event)}
      on.pointercancel={ride.cancel(event)}
      on.wheel.prevent={ride.turn_wheel(event)}
    ></canvas>
    if @has_gpu == false { <p class="alert">"This page needs WebGPU."</p> }
    <Notes at={@notes_position}/>
    if ride.eye.has_strayed() {
      <button class="primary return" on.click={ride.return_to_bus()}>"Back to the bus"</button>
    }
    <Controls on.new_sweater={opening.go_to_new_sweater()}/>
    if drawer.is_open { <Drawer/> }
    <dialog.ConfirmDialog/>
    <Toasts at={@notes_position}/>
  </main>
}
