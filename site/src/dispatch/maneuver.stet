// A smooth way in for a case, and the smallest cab that can be built around it.
import ../geometry/outline { Outline }
import ../geometry/shape { Length, Pose, Shape }
import ../rules/cab { Cab }
import ../rules/measure { girth, overhang, round_up }
import ./instruments { Pinch }
import ./search { Room, Stance, best_stances, room_taken }

// The case is planned as if it were this much fatter all round, which covers the rules' clearance.
const padding = 5.0

// No point of the case moves much further than this from one pose to the next.
const stride = 5.0

// The way starts this far out from the cab.
const run_up = 120.0

data Waypoint { x: F64, stance: Stance }

pub type Maneuver { waypoints: List<Waypoint>, pub readonly snug: Cab }

// The cab to aim for at this depth. Where it's meant to pinch, it's the smallest that no
// measurement rules out, and elsewhere it leaves the case room to turn.
pub fn goal_for(shape: Shape, pinch: Pinch, depth: Length) -> Cab {
  door = if pinch == :cabin { max(girth(shape) + 200, 580) } else { girth(shape) }
  var goal = Cab { door, length: depth, depth }
  while overhang(shape, goal) > 0 { goal.length += 10 }
  if pinch == :door { Cab { door, length: goal.length + 350, depth: depth + 150 } } else { goal }
}

// The cab that results may be larger than `goal`, which is only aimed at.
pub fn Maneuver.new(shape: Shape, goal: Cab) -> Maneuver {
  outline = Outline(shape, padding)
  stances = filled_in(with_ends(smoothed(best_stances(outline, goal)), outline), outline.radius())
  rooms = stances.map(stance => room_taken(outline.turned(stance.radians), stance.y))
  xs = frontmost_xs(rooms)
  snug = cab_around(xs, rooms)
  eased = pulled_taut(xs, rooms, snug)
  Maneuver {
    waypoints: List.filled_by(stances.size, i => Waypoint { x: eased[i], stance: stances[i] }),
    snug,
  }
}

// The poses for a cab that's at least `spare` larger each way than the snug one. They share that
// room out between the two sides.
pub fn Maneuver.poses(self, spare: Length) -> List<Pose> {
  half = F64(spare / 2)
  var poses = @waypoints.map(it => Pose(it.x + half, it.stance.y, it.stance.radians))
  last = poses.last() else return poses
  for deeper in 5..=spare / 2 by 5 { poses.push(Pose { ..last, y: last.y + deeper }) }
  poses
}

// Rounds off the steps that the search's grid leaves in the angle.
fn smoothed(take stances: List<Stance>) -> List<Stance> {
  for _ in 0..3 {
    before = stances.map(stance => stance.radians)
    for i in 1..stances.size - 1 {
      stances[i].radians = (before[i - 1] + 2.0 * before[i] + before[i + 1]) / 4.0
    }
  }

  stances
}

// Starts a little way out, and stops as soon as the case is in.
fn with_ends(take stances: List<Stance>, outline: Outline) -> List<Stance> {
  (first, last) = (stances[0], stances[stances.size - 1])
  stances[stances.size - 1] = Stance { ..last, y: -outline.turned(last.radians).heights().low }
  stances.insert(0, Stance { ..first, y: first.y - run_up })
  stances
}

fn filled_in(stances: [Stance], radius: F64) -> List<Stance> {
  var filled = List.filled(1, stances[0])
  for i in 1..stances.size {
    (from, to) = (stances[i - 1], stances[i])
    (rise, turn) = (to.y - from.y, to.radians - from.radians)
    count = (rise.hypot(turn * radius) / stride).ceil().to_int_clamped()
    for step in 1..=count {
      share = F64(step) / F64(count)
      filled.push(Stance { y: from.y + rise * share, radians: from.radians + turn * share })
    }
  }

  filled
}

// Keeps the case as near the front wall as it can go without ever jumping sideways.
fn frontmost_xs(rooms: [Room?]) -> List<F64> {
  var xs = rooms.map(room => -(room?.front else F64.infinity()))
  for i in 1..xs.size { xs[i] = max(xs[i], xs[i - 1] - 2.0 * stride) }
  for i in reverse 1..xs.size { xs[i - 1] = max(xs[i - 1], xs[i] - 2.0 * stride) }
  xs
}

fn cab_around(xs: [F64], rooms: [Room?]) -> Cab {
  var door = 0.0, length = 0.0, depth = 0.0
  for i, taken in rooms {
    room = taken else continue
    door = max(door, xs[i] + room.front + room.door)
    length = max(length, xs[i] + room.front + room.length)
    depth = max(depth, room.depth)
  }

  Cab { door: round_up(door), length: round_up(length), depth: round_up(depth) }
}

// Straightens the path wherever the cab leaves room, so that the case doesn't scrape along the
// wall.
fn pulled_taut(frontmost: [F64], rooms: [Room?], cab: Cab) -> List<F64> {
  var xs = frontmost.map(x => x)
  for _ in 0..400 {
    for i, taken in rooms {
      xs[i] = (xs[max(i - 1, 0)] + xs[min(i + 1, xs.size - 1)]) / 2.0
      room = taken else continue
      slack = min(F64(cab.door) - room.door, F64(cab.length) - room.length)
      xs[i] = max(-room.front, min(xs[i], slack - room.front))
    }
  }

  xs
}
