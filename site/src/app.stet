// The page: a street, and a panel beside it.
import site
import widgets/shortcuts { Command, Listener }
import widgets/toasts
import ./demo { Demo }
import ./game
import ./hands/keys { nudge_keys }
import ./panel/controls { Controls }
import ./panel/panel { FarePanel }
import ./panel/sound_button { SoundButton }
import ./panel/try_bar { TryBar }
import ./panel/welcome { Welcome }
import ./projector
import ./report/report { Report, ReportPanel }
import ./rules/fare { Place, cab_count }
import ./street/grips { Grips }
import ./street/street { Street }
import ./trying
import ./words { letter }

const config = site.Config { base: "./" }

live cab_keys = List.filled_by(cab_count, place => Command<Place> {
  id: place,
  label: "Cab {letter(place)}",
  keys: "{place + 1}",
})

view Page() {
  var listener = Listener()

  fn press(key: KeyEvent) {
    // A key that's held down mustn't run on through the next question.
    if key.repeat and key.key is "Enter" | "1" | "2" | "3" | "4" { return key.prevent_default() }
    if @listener.press(key, @cab_keys) is some(place) { game.choose(place) }

    // These stay on once the case is in, so that a press too many doesn't scroll the page.
    if trying.current is not none and @listener.press(key, nudge_keys) is some(nudge) {
      trying.press(nudge, key.repeat)
    }
  }

  <main class="dark" on.keydown={press(event)}>
    <header id="top"><h1>"Will the Bass Fit"</h1><SoundButton/></header>
    match game.phase {
      :welcome => <Demo/>
      :finished => <Report/>
      else => <Stage/>
    }
    <section class="panel">
      match game.phase {
        :welcome => <Welcome/>
        :finished => <ReportPanel/>
        else => <FarePanel/>
      }
    </section>
    <toasts.ToastList/>
  </main>
}

view Stage() {
  // A click in the picture chooses a cab, unless it's likely to have been meant for the case. While
  // a try is under way, that goes for every cab. Once the case is in, it goes for the loaded one.
  live ignored: List<Place> = if trying.is_under_way {
    List.filled_by(cab_count, place => place)
  } else if trying.current is some(it) {
    [it.trial.route.place]
  } else {
    []
  }

  // It also goes for a press that began under way, whose click may come after the case is in, and
  // land wherever the picture has moved to.
  var was_pressed_in_try = false

  fn click(place: Place) {
    if not @ignored.has(place) and not @was_pressed_in_try { game.choose(place) }
  }

  <div
    class="stage"
    class.trying={trying.yard is not none}
    on.pointerdown={@was_pressed_in_try = trying.is_under_way}
  >
    <Street
      key={game.arrivals}
      lineup={game.lineup}
      film={projector.film}
      seconds={projector.seconds}
      is_labeled={game.is_revealed}
      yard={trying.yard}
      held={trying.held}
      ignored={@ignored}
      on.cab_click={click(value)}
    >
      if trying.yard is some(yard) and trying.held is some(pose) {
        <Grips fare={game.lineup.fare} yard={yard} pose={pose}/>
      }
    </Street>
    if trying.current is some(it) {
      <TryBar current={it}/>
    } else if game.is_revealed {
      <Controls/>
    }
  </div>
}
