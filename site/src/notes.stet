// The notes on the picture, which are the Paused label and whatever comes with it, and where they
// lie. notes.css has the lengths for each place.
import widgets/toasts
import ./autosave
import ./links
import ./paused { Paused }
import ./ride

// The thread never rests this high up the land. So a tall picture has a clear band of sky, which
// begins below the hoop and ends here.
const above_thread: F32 = 22.5

pub type Position = at_foot | in_corner | on_sky

// With the view at the bus, the Paused label keeps off it, the thread, the hoop and the village's
// name. It takes the other notes along.
pub fn position(has_picture: Bool) -> Position {
  if not ride.trip.is_paused or not has_picture or not ride.eye.is_at_bus() { return :at_foot }
  if ride.eye.laid_out.shape == :tall { :on_sky } else { :in_corner }
}

pub view Notes(at: Position) {
  <div class="notes {at.name}" style.--band-end={ride.eye.share_down(above_thread)} role="status">
    if autosave.is_refused {
      <p class="tape unkept">"This trip isn't being kept."</p>
    }
    if ride.trip.is_paused {
      // What it says of a link mustn't outlast the place.
      <Paused key={links.link_to(ride.trip)}/>
    }
  </div>
}

// The toasts lie next to the notes, but aren't among them, since they follow an open dialog.
pub view Toasts(at: Position) { <toasts.ToastList class={at.name}/> }
