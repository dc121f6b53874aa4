// One try at loading a cab by hand, with its moves to undo. It's all in that cab's frame.
import ../dispatch/lineup { Lineup }
import ../geometry/shape { Pose }
import ../geometry/vector { Vector }
import ../rules/clearance { clearance }
import ../rules/fare { Place }
import ../rules/route { Route, lies_within_5_cm }
import ./contacts { contacts }
import ./last_push { last_push }
import ./steering
import ./sticking { rewind_until_free }
import ./yard { Yard, pose_by_door }

pub type Trial {
  pub readonly route: Route,
  pub readonly is_taken_over: Bool,
  pub readonly stops: List<Vector> = [],  // The spots that stopped the latest move.
  pub readonly pushed: Size = 0,          // How many poses the musician has added.
  move_starts: List<Size>,                // How many poses the route had as each move began.
}

pub fn Trial.from_pavement(lineup: Lineup, place: Place) -> Trial {
  Trial {
    route: route_along([pose_by_door(lineup, place)], lineup, place),
    is_taken_over: false,
    move_starts: [1],
  }
}

// Goes on from the last of the poses that a film has been through, or from just before if the case
// is stuck there.
pub fn Trial.taking_over(lineup: Lineup, place: Place, shown: [Pose]) -> Trial {
  var route = route_along(shown, lineup, place)
  rewind_until_free(edit route)
  Trial { move_starts: [route.poses.size], route, is_taken_over: true }
}

// This stops short if the case gets in before the last pose. It has to follow all that the film
// did, and a stored way isn't checked for poses to rest at, so it takes plain steps.
fn route_along(poses: [Pose], lineup: Lineup, place: Place) -> Route {
  var route = Route.starting_at(poses[0], lineup.fare, place, Yard(lineup.fare, place).fence())
    else panic("the case doesn't start on the pavement")
  for pose in poses[1..] {
    if not route.step(pose) and not route.is_in() { panic("a film leaves the yard") }
  }

  route
}

// Whatever is done from now until the next call is one move, for `undo`.
pub fn Trial.begin_move(edit self) {
  if @move_starts.last() != @route.poses.size { @move_starts.push(@route.poses.size) }
}

pub fn Trial.can_undo(self) -> Bool { @route.poses.size > @move_starts[0] }

// A move that got nowhere is passed over.
pub fn Trial.undo(edit self) {
  latest = @move_starts.find_last_where(size => size < @route.poses.size) else return
  @route.rewind(@move_starts[latest])
  @move_starts.truncate(latest + 1)
  @stops = []
}

pub fn Trial.push(edit self, x: Int, y: Int) {
  refused = steering.push(edit @route, x, y)
  @stops = spots_against(@route, refused)
}

// Takes the case's middle as near to (x, y) as it will slide.
pub fn Trial.drag(edit self, x: Int, y: Int) {
  refused = steering.drag(edit @route, x, y)
  @stops = spots_against(@route, refused)
}

pub fn Trial.turn(edit self, notches: Int) {
  zero = @route.poses[@move_starts[0] - 1].radians()
  refused = steering.turn(edit @route, notches, zero)
  @stops = spots_against(@route, refused)
}

// The musician finishes the load, if the case is near enough and there's a way to.
pub fn Trial.let_go(edit self) {
  spec before = old @route

  // The case moves only from within 5 cm, and then it ends up in, after the player's own moves.
  claim @route.poses == before.poses
    or (lies_within_5_cm(before.fare.shape, before.cab(), before.end()) and @route.is_in())
  claim @route.poses.size >= before.poses.size and @route.poses[..before.poses.size] == before.poses

  // It never moves in a cab that's labeled impossible.
  claim if before.fare.offers[before.place].verdict is :ruled_out(_) {
    @route.poses == before.poses
  }

  // These are all that decide whether a load counts.
  claim @route.fare == before.fare and @route.place == before.place
  claim @is_taken_over == old @is_taken_over

  push = last_push(@route) else return
  if @route.finish(push) { (@pushed, @stops) = (push.size, []) }
}

// Spots that are closer together than this get one mark.
const mark_spacing = 60.0

fn spots_against(route: Route, refused: [Pose]) -> List<Vector> {
  var spots = List<Vector>()
  for pose in refused {
    // The check errs a little on the safe side. A wall that's merely alongside is a whole 3 mm off.
    for contact in contacts(route, pose, F64(clearance) + 0.9) {
      if spots.all(it => (it - contact.spot).length() > mark_spacing) { spots.push(contact.spot) }
    }
  }

  spots
}
