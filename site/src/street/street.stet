// The picture of a fare. Everything in it is drawn to one scale.
import ../dispatch/layout { Layout, is_turned, waiting_position }
import ../dispatch/lineup { Lineup }
import ../geometry/position { position }
import ../geometry/shape { Pose, Shape }
import ../hands/yard { Yard }
import ../rules/cab { wall_thickness }
import ../rules/fare { Offer, Place }
import ../rules/measure { girth }
import ../words { cab_figures, cm, letter }
import ./camera { Camera, close_up, over_yard, overview }
import ./case_art { Case }
import ./cast { grip, musician_position }
import ./film { Film, Scene, Still }
import ./paths { shape_path }
import ./scenery { Musician, Scenery }
import ./tape { Tapes }
import ./taxi { Taxi }

// With a film, the camera closes in on its cab, and the case is wherever it is at `seconds`.
// During a try it takes in that cab's yard instead, where the case may be `held` by the player.
// The children are drawn over the case. Every click on a cab is passed on, but a cab that's
// `ignored` doesn't invite one.
pub view Street(
  lineup: Lineup,
  film: Film?,
  seconds: F64,
  is_labeled: Bool,
  yard: Yard? = none,
  held: Pose? = none,
  ignored: [Place] = [],
  children: view(),
  on.cab_click: Place,
) {
  live layout = Layout(lineup.fare)
  live hold = grip(lineup.fare)
  live label = description(lineup)
  live still = if held is none { film.map(it => it.at(seconds)) } else { none }
  live case = if held is some(pose) and yard is some(it) {
    it.bay.place(position(pose))
  } else {
    @still?.case else waiting_position(lineup)
  }

  live camera = yard.map(over_yard) else camera_for(@layout, film?.place, @still?.scene)

  <svg
    class="street"
    class.hands-on={yard is not none}
    viewBox="{-@camera.size.x / 2.0} {-@camera.size.y / 2.0} {@camera.size.x} {@camera.size.y}"
    role="img"
    aria-label={@label}
  >
    <g
      class="camera"
      style.transform="scale({@camera.zoom}) translate({-@camera.center.x}px, {-@camera.center.y}px)"
    >
      <Scenery curb={@layout.curb}/>
      if yard is some(it) { <Chalk yard={it}/> }
      for place, offer in lineup.fare.offers key place {
        <Bay
          offer={offer}
          place={place}
          still={if film?.place == place { @still } else { none }}
          is_labeled={is_labeled}
          transform={@layout.bay(place).transform()}
          class.ignored={ignored.has(place)}
          on.click={on.cab_click(place)}
        />
      }
      if held is none and film is some(it) {
        <g
          class="trail"
          class.faded={@still?.scene != :threading}
          transform={@layout.bay(it.place).transform()}
        >
          <Trail shape={lineup.fare.shape} poses={it.poses} done={@still?.poses_done else 0}/>
        </g>
      }
      if held is none {
        <Musician
          position={musician_position(@case, @hold, @layout.curb)}
          is_carrying={film is not none}
        />
      }
      <g
        class="luggage"
        class.lifted={@still?.scene is some(:lifting | :measured)}
        transform={@case.transform()}
      >
        <Case passenger={lineup.passenger}/>
      </g>
      if @still?.scene == :measured and film is some(it) and it.exhibit is some(exhibit) {
        <g transform={@layout.bay(it.place).transform()}>
          <Tapes exhibit={exhibit} is_turned={is_turned(it.place)}/>
        </g>
      }
      children()
    </g>
  </svg>
}

fn camera_for(layout: Layout, filmed: Place?, scene: Scene?) -> Camera {
  place = filmed else return overview(layout)
  close_up(
    layout,
    place,
    if scene is some(:loaded | :lifting | :measured) { 1100.0 } else { 1750.0 },
  )
}

// `still` is none unless this cab's film is showing.
view Bay(offer: Offer, place: Place, still: Still?, is_labeled: Bool, ...g) {
  <g
    class="bay"
    class.fits={is_labeled and offer.fits()}
    class.fails={is_labeled and not offer.fits()}
    role="presentation"
    data-place={place}
    ...
  >
    <g class="parking">
      <g class.jolted={still?.scene == :jammed}>
        <Taxi
          cab={offer.cab}
          sign={letter(place)}
          is_turned={is_turned(place)}
          shut={still?.shut else 0.0}
        />
      </g>
    </g>
  </g>
}

// A line across the pavement at each end of the yard.
view Chalk(yard: Yard) {
  <g class="chalk" transform={yard.bay.transform()}>
    for x in [yard.left - 30, yard.right] {
      <rect x={x} y={yard.back} width="30" height={-wall_thickness - yard.back}/>
    }
  </g>
}

// Faint shadows of where the case has been, so that the whole maneuver can be seen at once.
view Trail(shape: Shape, poses: [Pose], done: Size) {
  live outline = shape_path(shape)

  // A player's own way may be far longer than a stored one.
  for index in 90..done by max(45, poses.size / 20) {
    <path d={@outline} transform={position(poses[index]).transform()}/>
  }
}

// For someone who can't see the picture, this has the figures that could be judged from it.
fn description(lineup: Lineup) -> Text {
  shape = lineup.fare.shape
  (long, wide) = (cm(shape.length() / 10 * 10), cm(shape.width() / 10 * 10))
  var text = "The {lineup.passenger.instrument.title}, about {long} long and {wide} wide."
  text.add(" Its bulkiest piece is {cm(girth(shape))} across at its narrowest.")
  for place, offer in lineup.fare.offers {
    text.add(" Cab {letter(place)}: {cab_figures(offer.cab)}.")
  }

  text
}
