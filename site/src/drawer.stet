// The drawer of kept trips, seen from above with its front toward the viewer.
import storage
import widgets/dialog
import widgets/list_keys
import widgets/shortcuts
import ./autosave
import ./controls
import ./dye
import ./knitwear
import ./opening
import ./records { Kept }
import ./ride
import ./seeds { Seed }
import ./sweater { Sweater }
import ./trip_store
import ./whereabouts { Whereabouts }
import ./world

pub var is_open = false
var trips: List<Kept> = []

live other_tabs =
  storage.watch(records.key_prefix, on.outside_change: if @is_open { @trips = trip_store.trips() })

pub fn open() {
  refresh()
  @is_open = true
}

fn refresh() {
  autosave.save()
  @trips = trip_store.trips()
}

pub fn close() { @is_open = false }

fn choose(seed: Seed) {
  close()
  if seed == ride.trip.seed { opening.reopen_if_kept() } else { opening.go_to(seed) }
}

action start_again(seed: Seed) {
  skip if running

  is_sure = await dialog.confirm(
    "Start seed {seed} again?",
    detail: "Its land is discarded, and the sweater goes back to the bus stop.",
    accept: "Start again",
    decline: "Keep it",
    is_destructive: true,
  )
  if not is_sure { return }
  trip_store.discard(seed)
  if seed == ride.trip.seed { opening.reopen() } else { opening.go_to(seed) }
}

action forget(seed: Seed) {
  skip if running

  is_sure = await dialog.confirm(
    "Forget seed {seed}?",
    detail: "It leaves the drawer, and its land is discarded.",
    accept: "Forget",
    decline: "Keep it",
    is_destructive: true,
  )
  if not is_sure { return }
  row = row_of(seed)
  trip_store.discard(seed)
  refresh()
  if row is some(was) and not @trips.is_empty() { focus_row(min(was, @trips.size - 1)) }
}

fn row_of(seed: Seed?) -> Size? { @trips.find_where(trip => trip.seed == seed) }

// Only the rows near the view are drawn, so one has to be brought there first.
fn focus_row(row: Int) {
  Window.reveal_row("trips", "{@trips[row].seed}")
  Window.focus("trip-{@trips[row].seed}")
}

pub view Drawer() {
  var keys = shortcuts.Listener()
  var focused: Seed? = none

  fn press_key(event: KeyEvent) {
    if @keys.press(event, controls.commands) == :open_drawer and not event.repeat { close() }
    move = list_keys.move_for(event.key, :column) else return
    row = list_keys.item_after(move, row_of(@focused), @trips.size, :stop, _ => true) else return
    event.prevent_default()
    focus_row(row)
  }

  <dialog.Dialog
    class="drawer"
    aria-label="Kept trips"
    on.close={close()}
    on.keydown={press_key(event)}
  >
    <div class="front">
      <h2>"Kept trips"</h2>
      <button type="button" class="plain knob" on.click={close()}>"Close"</button>
    </div>
    if @trips.is_empty() {
      <div class="lining bare">
        <p class="tape">
          "Nothing here yet. Every trip is kept in this drawer from its first course, so you can put it down and take it up another day."
        </p>
      </div>
    } else {
      <ul id="trips" class="lining" tabindex="-1">
        for trip in @trips key trip.seed row_height 170 {
          <Trip trip={trip} on.focusin={@focused = trip.seed}/>
        }
      </ul>
    }
  </dialog.Dialog>
}

view Trip(trip: Kept, ...li) {
  live sewn = Whereabouts(trip)
  live is_in_use = trip.seed == ride.trip.seed

  <li class="trip" aria-current={if @is_in_use { "true" }} ...>
    <Knitwear seed={trip.seed} courses={world.courses_in(trip.progress.courses)}/>
    <div class="tape">
      <div class="name">
        <button
          type="button"
          id="trip-{trip.seed}"
          class="plain"
          aria-describedby="whereabouts-{trip.seed}"
          on.click={choose(trip.seed)}
        >
          "Seed {trip.seed}"
        </button>
        if @is_in_use { <span class="pin">"In use"</span> }
      </div>
      <div id="whereabouts-{trip.seed}">
        <p>{@sewn.country.title}</p>
        if @sewn.village is some(name) { <p>"Reached {name}"</p> }
        <p><em>{@sewn.to_go}</em></p>
      </div>
      <div class="deeds">
        <button
          type="button"
          class="small"
          aria-label="Start again with seed {trip.seed}"
          on.click={start_again(trip.seed)}
        >
          "Start again"
        </button>
        if not @is_in_use {
          <button
            type="button"
            class="small"
            aria-label="Forget seed {trip.seed}"
            on.click={forget(trip.seed)}
          >
            "Forget"
          </button>
        }
      </div>
    </div>
  </li>
}

view Knitwear(seed: Seed, courses: Int) {
  live patches = knitwear.patches(Sweater(seed), courses)

  <svg viewBox="-520 -850 1040 880" role="img" aria-label="The sweater of seed {seed}">
    for k, patch in @patches key k {
      (wool, gap) = (dye.levels(patch.color), dye.levels(dye.darker(patch.color, 28)))
      <path
        d={patch.path}
        fill="rgb({wool.0} {wool.1} {wool.2})"
        stroke="rgb({gap.0} {gap.1} {gap.2})"
      />
    }
  </svg>
}
