// What happens when the case is tried in one cab, as a film that can be stopped at any time.
import ../dispatch/lineup { Lineup }
import ../rules/fare { Fare, Place }
import ../rules/shape { Pose }
import ../rules/way { poses_reached }
import ./cast { best_way, waiting_position }
import ./layout { Layout, Position, position }

const carrying_seconds = 0.9
const seconds_per_pose = 0.0055
const ending_seconds = 0.6

pub type Scene = carrying | threading | loaded | jammed

// `case` is on the street, and `poses_done` counts the poses that it has been through.
pub data Still { scene: Scene, case: Position, poses_done: Size, shut: F64 = 0.0 }

pub type Film {
  pub readonly place: Place,
  pub readonly poses: List<Pose>,
  fits: Bool,
  waiting: Position,
  bay: Position,
}

pub fn Film.new(lineup: Lineup, place: Place) -> Film {
  fare = lineup.fare
  Film {
    place,
    poses: attempt(fare, place),
    fits: fare.offers[place].fits(),
    waiting: waiting_position(lineup),
    bay: Layout(fare).bay(place),
  }
}

// A cab that fits is shown its stored way. Any other is tried with the answer's, until that jams.
fn attempt(fare: Fare, place: Place) -> List<Pose> {
  offer = fare.offers[place]
  if offer.verdict is :fits(way, _) { return way }
  var way = best_way(fare)
  way.truncate(poses_reached(fare.shape, offer.cab, way))
  way
}

fn Film.threading_seconds(self) -> F64 { F64(@poses.size) * seconds_per_pose }

// The time at which the case is in, or has jammed.
pub fn Film.climax(self) -> F64 { carrying_seconds + @threading_seconds() }

pub fn Film.seconds(self) -> F64 { @climax() + ending_seconds }

pub fn Film.at(self, seconds: F64) -> Still {
  if seconds < carrying_seconds {
    case = @waiting.toward(@case_at(0), eased(seconds / carrying_seconds))
    return Still { scene: :carrying, case, poses_done: 0 }
  }

  // Only poses that were checked are drawn. They're too close together to need anything between.
  last = @poses.size - 1
  if seconds < @climax() {
    share = (seconds - carrying_seconds) / @threading_seconds()
    index = (F64(last) * (if @fits { eased(share) } else { share })).to_int_clamped(0, last)
    return Still { scene: :threading, case: @case_at(index), poses_done: index }
  }

  rest = Still { scene: :jammed, case: @case_at(last), poses_done: last }
  if @fits {
    return Still { ..rest, scene: :loaded, shut: eased((seconds - @climax()) / ending_seconds) }
  }

  rest
}

fn Film.case_at(self, index: Int) -> Position { @bay.place(position(@poses[index])) }

// Starts and stops gently.
fn eased(share: F64) -> F64 {
  t = share.clamp(0.0, 1.0)
  t * t * (3.0 - 2.0 * t)
}
