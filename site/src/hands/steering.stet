// Breaks a move into short steps, and takes as many as the route allows. `push`, `turn` and `drag`
// each return the smallest steps that were refused at the end, of which there are none if nothing
// stopped the case.
import math { pi }
import ../geometry/shape { Pose }
import ../geometry/vector { Vector }
import ../rules/clearance { clearance }
import ../rules/route { Route }
import ./contacts { contacts }

// A step is at most this many millimeters, so that a route can be played as a film.
const longest_push = 10

// Turns are counted in notches of a tenth of a degree.
pub const notch = pi / 1800.0
pub const longest_turn = 5

// Goes through poses 1 to `count`, by the longest steps that it can. Rounding may refuse a short
// step and allow a longer one, and trying them all lets a key take back what its opposite did.
fn advance(edit route: Route, count: Int, longest: Int, pose_at: fn(Int) -> Pose) -> List<Pose> {
  var done = 0
  while done < count and not route.is_in() {
    var size = min(longest, count - done)
    while not route.step_to_rest(pose_at(done + size)) {
      if size == 1 { return [pose_at(done + 1)] }
      size -= 1
    }

    done += size
  }

  []
}

// Moves in a straight line, by this many millimeters.
pub fn push(edit route: Route, x: Int, y: Int) -> List<Pose> {
  (from, count) = (route.end(), max(x.abs(), y.abs()))
  advance(edit route, count, longest_push, done => Pose {
    ..from,
    x: from.x + (2 * x * done + count).floor_div(2 * count),
    y: from.y + (2 * y * done + count).floor_div(2 * count),
  })
}

// Turns about the case's middle. The notches are counted from the angle `zero`, so that rounding
// never adds up.
pub fn turn(edit route: Route, notches: Int, zero: F64) -> List<Pose> {
  from = route.end()
  (start, sense) = (((from.radians() - zero) / notch).round(), if notches < 0 { -1.0 } else { 1.0 })
  advance(
    edit route,
    notches.abs(),
    longest_turn,
    done => Pose(F64(from.x), F64(from.y), zero + (start + sense * F64(done)) * notch),
  )
}

// Heads for (x, y), and slides along whatever is in the way for as long as that brings it nearer.
pub fn drag(edit route: Route, x: Int, y: Int) -> List<Pose> {
  loop {
    if push(edit route, x - route.end().x, y - route.end().y).is_empty() { return [] }
    from = route.end()
    around = [(1, 0), (-1, 0), (0, 1), (0, -1), (1, 1), (1, -1), (-1, 1), (-1, -1)].map(
      ((right, down)) => Pose { ..from, x: from.x + right, y: from.y + down }
    )
    nudges = nearer(around, from, x, y)
    if not step_to_any(edit route, slides(route, x, y) + nudges) { return nudges }
  }
}

fn step_to_any(edit route: Route, poses: [Pose]) -> Bool {
  for pose in poses {
    if route.step_to_rest(pose) { return true }
  }

  false
}

// Those that are nearer to (x, y) than `from` is, with the nearest first.
fn nearer(poses: [Pose], from: Pose, x: Int, y: Int) -> List<Pose> {
  poses
    .filter(it => squared_distance(it, x, y) < squared_distance(from, x, y))
    .sorted_by(it => squared_distance(it, x, y))
}

fn squared_distance(pose: Pose, x: Int, y: Int) -> Int { (pose.x - x).pow(2) + (pose.y - y).pow(2) }

// Steps along each surface that the case is up against. Rounding to whole millimeters bends a short
// step, which acts like friction, so longer ones are the last resort.
fn slides(route: Route, x: Int, y: Int) -> List<Pose> {
  from = route.end()
  pull = Vector { x: F64(x - from.x), y: F64(y - from.y) }
  surfaces = contacts(route, from, F64(clearance + 2)).map(it => it.out.across())
  var found = List<Pose>()
  for length in [8.0, 4.0, 2.0, 16.0, 32.0] {
    var steps = List<Pose>()
    for along in surfaces {
      slide = along * (if along.dot(pull) < 0.0 { -length } else { length })
      (left, top) =
        (from.x + slide.x.floor().to_int_clamped(), from.y + slide.y.floor().to_int_clamped())
      for (right, down) in [(0, 0), (1, 0), (0, 1), (1, 1)] {
        steps.push(Pose { ..from, x: left + right, y: top + down })
      }
    }

    found.append(nearer(steps, from, x, y))
  }

  found
}
