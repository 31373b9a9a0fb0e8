// The bar under the picture, with the caption and the buttons.
import icons { Icon }
import widgets/shortcuts { Command }
import widgets/tooltips { Tooltips }
import ./drawer
import ./narration
import ./ride
import ./sound

pub type Deed = pause | hurry | pluck | pull_back | open_drawer

pub const commands: List<Command<Deed>> = [
  Command { id: :pause, label: "Pause", keys: "k" },
  Command { id: :hurry, label: "Hurry", keys: "h" },
  Command { id: :pluck, label: "Pluck", keys: "p" },
  Command { id: :pull_back, label: "Blanket", keys: "b" },
  Command { id: :open_drawer, label: "Drawer", keys: "d" },
]

pub fn perform(deed: Deed) {
  match deed {
    :pause => ride.toggle_pause()
    :hurry => ride.toggle_hurry()
    :pluck => ride.pluck()
    :pull_back => ride.toggle_blanket()
    :open_drawer => drawer.open()
  }
}

pub view Controls(on.new_sweater) {
  live caption = narration.caption(ride.trip)

  <footer>
    <hgroup>
      <p class="now">{@caption.now}</p>
      <p class="next muted">{@caption.next}</p>
    </hgroup>
    <div class="row">
      <Control
        label="Pause"
        icon={icons.pause}
        data-tip="Halt the bus and the needles"
        data-tip-keys="K"
        aria-pressed={ride.trip.is_paused}
        disabled={ride.trip.is_over()}
        on.click={perform(:pause)}
      />
      <Control
        label="Hurry"
        icon={icons.fast_forward}
        data-tip="Drive ten times as fast"
        data-tip-keys="H"
        aria-pressed={ride.trip.is_hurrying}
        disabled={not ride.trip.can_hurry()}
        on.click={perform(:hurry)}
      />
      <Control
        label="Pluck"
        icon={icons.activity}
        data-tip="Or drag the thread, and let go"
        data-tip-keys="P"
        on.click={perform(:pluck)}
      />
      <Control
        label="Blanket"
        icon={icons.grid_3x3}
        data-tip="See the whole trip, and tap a place to visit it"
        data-tip-keys="B"
        aria-pressed={ride.eye.is_pulled_back}
        on.click={perform(:pull_back)}
      />
      <Control
        label="Mute"
        icon={icons.volume_x}
        data-tip="Pluck the thread silently"
        aria-pressed={not sound.is_on}
        on.click={sound.toggle()}
      />
      <Control
        label="Drawer"
        icon={icons.archive}
        data-tip="See the trips that are kept"
        data-tip-keys="D"
        aria-haspopup="dialog"
        on.click={perform(:open_drawer)}
      />
      <Control
        label="New sweater"
        icon={icons.shirt}
        data-tip="Start another trip from the bus stop"
        on.click={on.new_sweater()}
      />
    </div>
    <Tooltips/>
  </footer>
}

view Control(label: Str, icon: icons.Drawing, ...button) {
  <button type="button" class="ghost" aria-label={label} ...>
    <Icon name={icon}/><span class="label">{label}</span>
  </button>
}
