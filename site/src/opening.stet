// Opens the trip that the page's address names, and corrects the address.
import router
import storage
import ./autosave
import ./links { Place }
import ./progress { Progress }
import ./records
import ./ride
import ./seeds { Seed, seed_count }
import ./trip_store
import ./world { World }

// Whenever this changes, the page opens its seed again.
var reopenings = 0

// It draws nothing. `seed` is the address's, as it's written there.
pub view Opener(edit seed: Text?, on.open) {
  live named = seeds.parse(@seed else "")

  // An address that names no seed opens nothing. Correcting it starts this task again.
  task follow_address {
    restart on @named, @reopenings

    on.open()
    if @named is some(named) { open(named, links.parse_place(links.written_place else "")) }
    correct_address(@named else default_seed())
  }

  // A link is used only once, so all of it goes. Any other address keeps whatever else it has.
  fn correct_address(chosen: Seed) {
    if links.written_place is not none {
      router.replace(links.address_of(chosen))
    } else {
      @seed = "{chosen}"
    }
  }
}

// The seed for an address that has none.
fn default_seed() -> Seed {
  records.latest_unfinished(trip_store.trips())?.seed else another_seed(none)
}

fn another_seed(current: Seed?) -> Seed {
  claim 0 <= result < seed_count and current != result
  claim last trip_store.trips() returned trips and every trip in trips { trip.seed != result }

  var taken = Set.of(trip_store.trips().map(trip => trip.seed))
  if current is some(seed) { _ = taken.add(seed) }
  seeds.first_free(Random.below(seed_count), taken) else panic("no browser has room for every seed")
}

fn open(seed: Seed, place: Place?) {
  found = autosave.change_to(seed, place.map(progress_at))
  ride.begin(trip_to_open(seed, place, found))
}

// The trip is at a link's place, or where the kept one has got to, or else at the bus stop.
fn trip_to_open(seed: Seed, place: Place?, found: Progress?) -> World {
  claim result.seed == seed
  claim if place is some(courses) {
    result.distance == F64(courses) and result.is_paused and not result.is_hurrying
  }

  if place is some(courses) { return World.taken_up(seed, progress_at(courses)) }
  if found is some(made) { World.taken_up(seed, made) } else { World(seed) }
}

fn progress_at(place: Place) -> Progress { Progress { courses: F64(place) } }

pub fn go_to(seed: Seed) { router.step(links.address_of(seed)) }

pub fn go_to_new_sweater() { go_to(another_seed(ride.trip.seed)) }

pub fn reopen() { @reopenings += 1 }

// Opening a trip that the browser is refusing would lose its newest land.
pub fn reopen_if_kept() {
  if not autosave.is_refused { reopen() }
}

live outside_saves =
  storage.watch(records.key_prefix, on.outside_change: if autosave.catch_up() { reopen() })

// Back and Forward may bring the page back just as it was, without loading it.
task reopen_on_return {
  loop {
    await Window.wait_for(["pagehide"])
    autosave.leave()
    await Window.wait_for(["pageshow"])
    reopen()
  }
}
