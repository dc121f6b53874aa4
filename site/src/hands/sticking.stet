// Keeps a case from getting stuck. One that's clear of every wall can still stick in two ways.
//
// - On an edge. At the very edge of the clearance, the check may let the case into a pose and then
//   find no step out of it. `can_rest` is false of such a pose. So the player and the musician move
//   only by `Route.step_to_rest`, and a film that jams ends where `up_to_jam` says.
// - In a wedge. A drag slides and a key doesn't, so a drag can take the case where no key gets it
//   out. That's allowed during a try, which has Undo. But the wedge stays in the player's own film,
//   and a takeover has nothing to undo, so it begins with `rewind_until_free`.
import ../geometry/shape { Pose, Shape }
import ../rules/cab { Cab }
import ../rules/route { Route }
import ../rules/way { can_rest, poses_reached }
import ./steering { push, turn }

// As much of a way as the case can follow in this cab, ending at a pose that it can leave.
pub fn up_to_jam(shape: Shape, cab: Cab, take way: List<Pose>) -> List<Pose> {
  way.truncate(poses_reached(shape, cab, way))
  while way.size > 1 and not can_rest(shape, cab, way[way.size - 1]) { way.truncate(way.size - 1) }

  way
}

// Goes back to the latest pose that the keys can get the case away from.
pub fn rewind_until_free(edit route: Route) {
  while is_wedged(route) { route.rewind(route.poses.size - 1) }
}

// In a wedge, the keys can only rattle the case between a few poses, which are far fewer than this.
const poses_when_free = 100

fn is_wedged(route: Route) -> Bool {
  var probe = copy route, seen = Set<Pose>()
  not route.is_in() and not roams(edit probe, route.end().radians(), edit seen)
}

// Tries each key from each pose that keys lead to, until it's plain that the case is free.
fn roams(edit route: Route, zero: F64, edit seen: Set<Pose>) -> Bool {
  if seen.has(route.end()) { return false }
  seen.add(route.end())
  if seen.size >= poses_when_free { return true }
  size = route.poses.size
  for amount in [-10, 10, -1, 1] {
    for (x, y, notches) in [(0, amount, 0), (amount, 0, 0), (0, 0, amount)] {
      _ = if notches == 0 { push(edit route, x, y) } else { turn(edit route, notches, zero) }
      if roams(edit route, zero, edit seen) { return true }
      route.rewind(size)
    }
  }

  false
}
