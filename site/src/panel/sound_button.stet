// Plays each cue as it comes, and has the button that turns that off.
import icons { Icon }
import ../band
import ../cues { cue_for }
import ../game
import ../projector
import ../settings

pub view SoundButton() {
  live playing = if projector.is_playing {
    projector.film?.at(projector.seconds).scene
  } else {
    none
  }

  live cue = cue_for(game.phase, game.seconds_left, @playing)

  task accompany {
    restart on @cue

    if not settings.is_muted and @cue is some(next) { band.play(next) }
  }

  <button
    class="ghost icon"
    aria-label="Mute"
    aria-pressed={settings.is_muted}
    on.click={settings.set_muted(not settings.is_muted)}
  >
    <Icon name={if settings.is_muted { icons.volume_x } else { icons.volume_2 }}/>
  </button>
}
