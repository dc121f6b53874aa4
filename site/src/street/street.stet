// The picture of a fare. Everything in it is drawn to one scale.
import ../dispatch/lineup { Lineup }
import ../rules/fare { Place }
import ../rules/measure { girth }
import ../words { cab_figures, cm, letter }
import ./case_art { Case }
import ./cast { grip, musician_position, waiting_position }
import ./layout { Layout, frame, is_turned }
import ./scenery { Musician, Scenery }
import ./taxi { Taxi }

pub view Street(lineup: Lineup, on.choose: Place) {
  live layout = Layout(lineup.fare)
  live camera = @layout.overview()
  live case = waiting_position(lineup)
  live hold = grip(lineup.fare)

  <svg
    class="street"
    viewBox="{-frame.x / 2.0} {-frame.y / 2.0} {frame.x} {frame.y}"
    role="img"
    aria-label={description(lineup)}
  >
    <g
      class="camera"
      style.transform="scale({@camera.zoom}) translate({-@camera.center.x}px, {-@camera.center.y}px)"
    >
      <Scenery curb={@layout.curb}/>
      for place, offer in lineup.fare.offers key place {
        <g class="bay" data-place={place} transform={@layout.bay(place).transform()}>
          <Taxi
            class="parking"
            cab={offer.cab}
            sign={letter(place)}
            is_turned={is_turned(place)}
            on.click={on.choose(place)}
          />
        </g>
      }
      <Musician position={musician_position(@case, @hold, @layout.curb)} is_carrying={false}/>
      <g class="luggage" transform={@case.transform()}><Case passenger={lineup.passenger}/></g>
    </g>
  </svg>
}

// For someone who can't see the picture, this has the figures that could be judged from it.
fn description(lineup: Lineup) -> Text {
  shape = lineup.fare.shape
  var text = "The {lineup.passenger.instrument.title}, about {cm(shape.length() / 10 * 10)} long and {cm(girth(shape))} wide."
  for place, offer in lineup.fare.offers {
    text.add(" Cab {letter(place)}: {cab_figures(offer.cab)}.")
  }

  text
}
