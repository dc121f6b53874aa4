// The panel beside the street, while a fare is being asked or answered.
import widgets/shortcuts { KeyCaps }
import ../dispatch/docket { fare_count, margin_at }
import ../game
import ../projector
import ../rules/fare { Place }
import ../settings
import ../words
import ./details { Details }

pub view FarePanel() {
  <Progress/>
  <div class="prompt" role="status"><Prompt/></div>
  <div class="rank" role="group" aria-label="Cabs">
    for place, _ in game.lineup.fare.offers key place { <CabButton place={place}/> }
  </div>
  if game.phase is :reviewing(_) {
    // The key makes this a new button at the verdict, so Stet drops the rest of a double click.
    <button
      key={game.is_revealed}
      class="onward"
      class.quiet={not game.is_revealed}
      autofocus
      on.click={game.go_on()}
    >
      if not game.is_revealed {
        "Skip ahead"
      } else if game.shift.is_over() {
        "See your report"
      } else {
        "Next fare"
      }
    </button>
    if game.is_revealed { <Details/> }
  } else {
    <Meter/>
  }
}

view Prompt() {
  match game.phase {
    :reviewing(pick) if game.is_revealed => {
      <h2>{words.headline(game.lineup.fare, pick)}</h2>
      <p>{words.summary(game.lineup.fare, pick)}</p>
    }
    :reviewing(some(pick)) => {
      <h2>"Cab {words.letter(pick)} it is."</h2>
      <p>"Easy does it…"</p>
    }
    else => {
      <h2>"Will the {game.lineup.passenger.instrument.title} fit?"</h2>
      <p>"Pick the smallest cab that will take it."</p>
    }
  }
}

view Progress() {
  // The current fare's color would give its verdict away.
  live outcomes =
    game.shift.outcomes()[..if game.is_revealed { game.shift.rounds.size } else { game.round }]

  <div class="progress">
    <p>
      <span class="count">"Fare {game.round + 1} of {fare_count}"</span>
      <span class="margin">"Margin {words.cm(margin_at(game.round))}"</span>
    </p>
    <ol aria-hidden="true">
      for round in 0..fare_count {
        <li
          class={@outcomes.get(round).map(words.tone) else "waiting"}
          class.now={round == game.round}
        ></li>
      }
    </ol>
  </div>
}

view CabButton(place: Place) {
  live offer = game.lineup.fare.offers[place]
  live is_labeled = game.is_revealed

  <button
    class="cab plain"
    class.fits={@is_labeled and @offer.fits()}
    class.fails={@is_labeled and not @offer.fits()}
    class.watched={projector.film?.place == place}
    class.passed={
      game.phase is :reviewing(_) and not @is_labeled and game.phase != :reviewing(place)
    }
    on.click={game.choose(place)}
  >
    <strong>{words.letter(place)}</strong>
    if @is_labeled {
      <small>{words.label(@offer.verdict)}</small>
      if place == game.lineup.fare.answer {
        <span class="tag best">"Smallest"</span>
      } else if game.phase == :reviewing(place) {
        <span class="tag">"Your pick"</span>
      }
    } else {
      <span class="key wide-only" aria-hidden="true"><KeyCaps keys="{place + 1}"/></span>
    }
  </button>
}

view Meter() {
  <div class="meter" class.urgent={game.seconds_left < 3.0} role="timer" aria-label="Time left">
    <div class="track">
      <div style.width="{100.0 * game.seconds_left / F64(settings.seconds_to_choose)}%"></div>
    </div>
    <span>"{game.seconds_left.ceil().to_fixed(0)} s"</span>
  </div>
}
