// What becomes of the case at one cab, as a film that can be stopped at any time.
import ../dispatch/layout { Layout, waiting_position }
import ../dispatch/lineup { Lineup }
import ../geometry/outline { Outline }
import ../geometry/position { Position, position }
import ../geometry/shape { Pose }
import ../hands/sticking { up_to_jam }
import ../rules/fare { Fare, Place }
import ../rules/route { Route }
import ../rules/way { is_clear_step, is_way_in }
import ./cast { kept_on_pavement }
import ./exhibit { Exhibit, exhibit }

const carrying_seconds = 0.9
const seconds_per_pose = 0.0055
const pushing_seconds = 0.35
const shutting_seconds = 0.6
const jammed_seconds = 0.6
const lifting_seconds = 0.7

// A case that has jammed is lifted clear of the walls, and held where it can be measured.
pub type Scene = carrying | threading | loaded | jammed | lifting | measured

// `case` is on the street, and `poses_done` counts the poses that it has been through.
pub data Still { scene: Scene, case: Position, poses_done: Size, shut: F64 = 0.0 }

pub type Film {
  pub readonly place: Place,
  pub readonly poses: List<Pose>,
  pub readonly exhibit: Exhibit?,  // This is none if the cab fits.
  pushed: Size = 0,  // How many of the poses, at the end, are the musician's last push.
  waiting: Position,
  bay: Position,
  outline: Outline,
  curb: F64,
}

pub fn Film.new(lineup: Lineup, place: Place) -> Film {
  spec filmed = lineup.fare.offers[place]

  // A cab that fits is shown its own stored way, and no cab is shown a step that touches a wall.
  claim if filmed.verdict is :fits(way, _) { result.poses == way }
  claim every i in 1..result.poses.size {
    is_clear_step(lineup.fare.shape, filmed.cab, result.poses[i - 1], result.poses[i])
  }

  // A reason is shown just when there is one, and it's that cab's.
  claim (result.exhibit is none) == (filmed.verdict is :fits(_, _))
  claim if filmed.verdict is :ruled_out(reason) { result.exhibit?.reason == reason }

  (fare, offer) = (lineup.fare, lineup.fare.offers[place])
  layout = Layout(fare)
  Film {
    place,
    poses: attempt(fare, place),
    exhibit: if offer.verdict is :ruled_out(reason) {
      exhibit(reason, offer.cab, fare.best_way())
    } else {
      none
    },
    waiting: waiting_position(lineup),
    bay: layout.bay(place),
    outline: Outline(fare.shape, 0.0),
    curb: layout.curb,
  }
}

// The player's own way in, from where it began.
pub fn Film.along(route: Route, lineup: Lineup, pushed: Size) -> Film {
  require route.is_in(), pushed < route.poses.size
  claim result.place == route.place and result.poses == route.poses and result.exhibit is none
  claim is_way_in(route.fare.shape, route.fare.offers[route.place].cab, result.poses)

  usual = Film(lineup, route.place)
  waiting = usual.bay.place(position(route.poses[0]))
  Film { ..usual, poses: route.poses, exhibit: none, pushed, waiting }
}

// A cab that fits is shown its stored way. Any other is shown the answer's, until that jams.
fn attempt(fare: Fare, place: Place) -> List<Pose> {
  offer = fare.offers[place]
  if offer.verdict is :fits(way, _) { return way }
  up_to_jam(fare.shape, offer.cab, fare.best_way())
}

fn Film.threading_seconds(self) -> F64 { F64(@poses.size - @pushed) * seconds_per_pose }

// The time at which the case has been through all its poses but those of a last push. In a film
// with no push, that's the climax.
pub fn Film.threading_end(self) -> F64 { carrying_seconds + @threading_seconds() }

// The time at which the case is in, or has jammed.
pub fn Film.climax(self) -> F64 {
  @threading_end() + (if @pushed > 0 { pushing_seconds } else { 0.0 })
}

pub fn Film.seconds(self) -> F64 {
  @climax() + (if @exhibit is none { shutting_seconds } else { jammed_seconds + lifting_seconds })
}

pub fn Film.at(self, seconds: F64) -> Still {
  // From the first pose until it's in or is lifted out, the case is only ever at one of the poses.
  claim if result.scene is :threading | :loaded | :jammed {
    identical(result.case, @bay.place(position(@poses[result.poses_done])))
  }

  // The door shuts only on a cab that fits, and with the case at the end of its way.
  claim if result.scene == :loaded { @exhibit is none and result.poses_done == @poses.size - 1 }
  claim if result.scene != :loaded { result.shut == 0.0 }

  if seconds < carrying_seconds {
    case = @waiting.toward(@case_at(0), eased(seconds / carrying_seconds))
    return Still { scene: :carrying, case: kept_on_pavement(case, @outline, @curb), poses_done: 0 }
  }

  // Only poses that were checked are drawn. They're too close together to need anything between.
  if seconds < @climax() {
    index = @index_at(seconds)
    return Still { scene: :threading, case: @case_at(index), poses_done: index }
  }

  @ending_at(seconds)
}

fn Film.index_at(self, seconds: F64) -> Size {
  last = @poses.size - 1 - @pushed
  if seconds >= @threading_end() {
    share = (seconds - @threading_end()) / pushing_seconds
    return last + (F64(@pushed) * eased(share)).to_int_clamped(0, @pushed)
  }

  share = (seconds - carrying_seconds) / @threading_seconds()
  (F64(last) * (if @exhibit is none { eased(share) } else { share })).to_int_clamped(0, last)
}

// The poses that the case has been through, if it's going in or has jammed at this moment.
pub fn Film.way_so_far(self, seconds: F64) -> [Pose]? {
  still = @at(seconds)
  if still.scene is :threading | :jammed { @poses[..=still.poses_done] } else { none }
}

fn Film.ending_at(self, seconds: F64) -> Still {
  (since, last) = (seconds - @climax(), @poses.size - 1)
  stopped = Still { scene: :jammed, case: @case_at(last), poses_done: last }
  shown = @exhibit
    else return Still { ..stopped, scene: :loaded, shut: eased(since / shutting_seconds) }
  if since < jammed_seconds { return stopped }
  held = @bay.place(shown.case)
  if seconds >= @seconds() { return Still { scene: :measured, case: held, poses_done: 0 } }
  case = stopped.case.toward(held, eased((since - jammed_seconds) / lifting_seconds))
  Still { scene: :lifting, case, poses_done: 0 }
}

fn Film.case_at(self, index: Int) -> Position { @bay.place(position(@poses[index])) }

// Starts and stops gently.
fn eased(share: F64) -> F64 {
  t = share.clamp(0.0, 1.0)
  t * t * (3.0 - 2.0 * t)
}
