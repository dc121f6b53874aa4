// The buttons and the slider that lie over the street, or under a try's, while a film is showing.
import icons { Icon }
import ../game
import ../projector
import ../trying

const slider_steps = 1000

pub view Controls() {
  film = projector.film else return
  at = (projector.seconds / film.seconds() * F64(slider_steps)).round().to_int_clamped()

  <div class="controls">
    <button
      class="ghost icon"
      aria-label={if projector.is_playing { "Pause" } else { "Play" }}
      on.click={projector.play_or_pause()}
    >
      <Icon name={if projector.is_playing { icons.pause } else { icons.play }}/>
    </button>
    <input
      type="range"
      aria-label="Wind the maneuver"
      min="0"
      max={slider_steps}
      step="5"
      value={at}
      // After a try, the page would take the slider's keys.
      on.keydown={if event.key.starts_with("Arrow") { event.stop_propagation() }}
      on.input={projector.wind_to(film.seconds() * (F64(value) / F64(slider_steps)))}
    />
    <button class="ghost back" on.click={game.step_back()}>
      <Icon name={icons.zoom_out}/><span>"All cabs"</span>
    </button>
    <button class="offer" on.click={trying.begin()}>
      <Icon name={icons.hand}/>"Try it yourself"
    </button>
  </div>
}
