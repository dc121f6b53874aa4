// Works out the musician's last push. It isn't trusted, since `Route.finish` has the last word.
//
// A case that's nearly in only sticks out into the doorway, so it never loses by going deeper, and
// only a door post can stop it. That leaves one choice, which is the way to turn it.
import ../geometry/shape { Pose }
import ../rules/clearance { clearance }
import ../rules/route { Route }
import ../rules/way { can_rest }
import ./steering { longest_turn, notch }

// The poses from the route's end into the cabin. They're close enough together to be eased through.
pub fn last_push(route: Route) -> List<Pose>? {
  if not route.is_nearly_in_at(route.end()) { return none }
  var slid = copy route
  while inch(edit slid, 0, 1) {}
  shorter = try [1.0, -1.0].filter_map(sense => turned_in(slid, sense)).min_by(it => it.poses.size)
  shorter.poses[route.poses.size..]
}

fn inch(edit route: Route, x: Int, y: Int) -> Bool {
  from = route.end()
  route.step_to_rest(Pose { ..from, x: from.x + x, y: from.y + y })
}

// Rounding may refuse one notch and allow the next, so a few in a row can be passed over.
fn turned_in(take route: Route, sense: F64) -> Route? {
  start = route.end().radians()
  var done = 0
  for notches in 1..=1800 {
    if route.is_in() or notches - done > longest_turn { break }
    if turn_to(edit route, start + sense * F64(notches) * notch) { done = notches }
  }

  if route.is_in() { route } else { none }
}

// Keeps the case against the far wall, and slides it along that no further than it has to.
fn turn_to(edit route: Route, radians: F64) -> Bool {
  (cab, turned, gap) = (route.cab(), Pose(0.0, 0.0, radians), clearance + 1)
  var front = 0, rear = Int(cab.length), y = Int(cab.depth)
  for disc in route.fare.shape.discs().map(it => turned.place(it)) {
    front = max(front, gap + disc.radius - disc.x)
    rear = min(rear, cab.length - gap - disc.radius - disc.x)
    y = min(y, cab.depth - gap - disc.radius - disc.y)
  }

  // The front wall is as far from the door post as the case can get.
  frontmost = Pose { ..turned, x: front, y }
  if not route.is_nearly_in_at(frontmost) or not can_rest(route.fare.shape, cab, frontmost) {
    return false
  }

  while not route.step_to_rest(Pose { ..frontmost, x: route.end().x.clamp(front, rear) }) {
    if not inch(edit route, -1, 0) { return false }
  }

  true
}
