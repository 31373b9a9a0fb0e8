// The label on a paused trip, which offers to ride on, or to copy a link to the place.
import browser
import widgets/toasts
import ./copier { Copier }
import ./links
import ./ride
import ./world { World }

pub view Paused() {
  // The link, once the browser has refused to copy it.
  var uncopied: Text? = none

  action copy_link() {
    skip if running

    // Copying a link stores nothing, and doesn't pause, resume or drive the trip.
    claim never uses Storage.set
    claim never uses World.toggle_pause
    claim never uses World.step

    link = window.origin + links.link_to(ride.trip)
    if await Copier.write(link) is :copied {
      @uncopied = none
      toasts.show("Link copied.")
    } else {
      @uncopied = link
    }
  }

  if @uncopied is some(link) {
    <label class="tape uncopied">
      "This browser wouldn't copy the link. Here it is to copy by hand."
      <textarea
        readonly
        autofocus
        value={link}
        on.mount={element.select()}
        on.keydown={keep_arrows(event)}
      ></textarea>
    </label>
  }
  <p class="tape paused">
    <span>"Paused"</span>
    <button class="primary" on.click={ride.toggle_pause()}>"Ride on"</button>
    <button on.click={copy_link()}>"Copy link"</button>
  </p>
}

// In the link the arrows select, and don't slide the view.
fn keep_arrows(event: KeyEvent) {
  if event.key.starts_with("Arrow") { event.stop_propagation() }
}
