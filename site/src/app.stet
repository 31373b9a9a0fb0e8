// The page, which moves the world on and draws it once for each frame.
import browser
import gpu
import graphics
import router
import widgets/dialog
import widgets/shortcuts
import widgets/toasts
import ./blanket { Blanket }
import ./controls { Controls }
import ./copier { BrowserCopier, Copier }
import ./drawer { Drawer }
import ./autosave
import ./records
import ./links
import ./paused { Paused }
import ./picture
import ./ride
import ./seeds { Seed, seed_count }
import ./trip_store
import ./world

with Copier = BrowserCopier {}

// A World keeps its land, and only these two functions make another World.
claim never uses world.World.new except [ride.before_boarding, ride.begin]

// What's kept changes only by an offer, which never shortens it, or once someone has agreed to
// start a trip again or forget it. The store's markers are in another area.
claim never uses Storage.set except [
  trip_store.offer,
  trip_store.discard,
  trip_store.join_era,
  trip_store.date_drive,
]

claim never uses trip_store.discard except [drawer.start_again, drawer.forget]
claim before trip_store.discard(_) { dialog.confirm returned true }

// A hidden tab gets no frames, and the bus waits for it.
const longest_step_seconds = 0.5

var screen: HTMLCanvasElement? = none
var has_gpu: Bool? = none

// A browser may take its GPU away, as after a long sleep, and then have none for a while.
task find_gpu {
  loop {
    @has_gpu = await gpu.start()
    if @has_gpu == true {
      await gpu.lost()
      @has_gpu = none
    }

    await sleep(2s)
  }
}

task play {
  run while @has_gpu == true and @screen is some(canvas)

  var cloth = Blanket(), last_frame = await Window.next_frame()
  loop {
    now = await Window.next_frame()
    graphics.resize_to_display(canvas, most_pixels: 3_000_000)
    aspect = F32(max(canvas.width, 1)) / F32(max(canvas.height, 1))
    seconds = min((now - last_frame) / 1000.0, longest_step_seconds)
    ride.step(if drawer.is_open { 0.0 } else { seconds }, aspect)
    last_frame = now
    picture.draw(canvas, ride.trip, ride.eye, edit cloth)
  }
}

// With the view at the bus, the Paused label keeps off it, the thread, the hoop and the village's
// name. It takes the other notes along.
type NotesPlace = at_foot | in_corner | on_sky

fn notes_place() -> NotesPlace {
  if not ride.trip.is_paused or @has_gpu == false or not ride.eye.is_at_bus() { return :at_foot }
  if ride.eye.laid_out.shape == :tall { :on_sky } else { :in_corner }
}

fn another_seed(current: Seed?) -> Seed {
  claim 0 <= result < seed_count and current != result
  claim last trip_store.trips() returned trips and every trip in trips { trip.seed != result }

  var taken = Set.of(trip_store.trips().map(trip => trip.seed))
  if current is some(seed) { _ = taken.add(seed) }
  seeds.first_free(Random.below(seed_count), taken) else panic("no browser has room for every seed")
}

// The seed for an address that has none.
fn default_seed() -> Seed {
  records.latest_unfinished(trip_store.trips())?.seed else another_seed(none)
}

// The seed is kept in the address, so that a sweater can be shared.
view Page(edit seed: Text? = none) at "/" {
  // No button, key or gesture begins another trip, unless it changes the seed or opens it again.
  claim never uses ride.begin except [board]

  var keys = shortcuts.Listener()

  task board {
    restart on @seed, ride.reopenings

    drawer.close()

    (named, at) = (seeds.parse(@seed else ""), router.query("at"))
    chosen = named else default_seed()

    // Correcting the seed starts this task again. A place waits for that, unless it had no seed.
    if @seed == "{chosen}" {
      ride.begin(chosen, links.parse_place(at else ""))
      if at is not none { router.replace("/?seed={chosen}") }
    } else if named is none and at is not none {
      router.replace("/?seed={chosen}")
    } else {
      @seed = "{chosen}"
    }
  }

  fn press_key(event: KeyEvent) {
    if drawer.is_open { return }
    if @keys.press(event, controls.commands) is some(deed) and not event.repeat {
      controls.perform(deed)
    }

    ride.look_by_key(event)
  }

  <main class="light" on.keydown={press_key(event)}>
    <title>"The Long Way Unravelled"</title>
    <h1 class.faded={ride.trip.distance > 0.0}>"The Long Way Unravelled"</h1>
    <canvas
      role="img"
      aria-label="A sweater unravels from a bus, and its thread knits the countryside behind."
      on.mount={@screen = element}
      on.pointerdown={ride.press(event)}
      on.pointermove={ride.drag(event)}
      on.pointerup={ride.lift(event)}
      on.pointercancel={ride.cancel(event)}
      on.wheel.prevent={ride.turn_wheel(event)}
    ></canvas>
    if @has_gpu == false { <p class="alert">"This page needs WebGPU."</p> }
    <div
      class="notes {notes_place().name}"
      style.--band-end={ride.eye.clear_band_end()}
      role="status"
    >
      if autosave.is_refused {
        <p class="tape unkept">"This trip isn't being kept."</p>
      }
      if ride.trip.is_paused {
        // What it says of a link mustn't outlast the place.
        <Paused key={links.address_of(ride.trip)}/>
      }
    </div>
    if ride.eye.has_strayed() {
      <button class="primary return" on.click={ride.return_to_bus()}>"Back to the bus"</button>
    }
    <Controls on.new_sweater={ride.go_to(another_seed(ride.trip.seed))}/>
    if drawer.is_open { <Drawer/> }
    <dialog.ConfirmDialog/>
    <toasts.ToastList/>
  </main>
}
