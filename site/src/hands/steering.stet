// Breaks a move into short steps, and takes as many as the route allows. Each function returns the
// smallest steps that were refused at the end, of which there are none if nothing stopped the case.
import math { pi }
import ../rules/route { Route }
import ../rules/shape { Pose }

// A step is at most this many millimeters, so that a route can be played as a film.
const longest_push = 10

// Turns are counted in notches of a tenth of a degree.
pub const notch = pi / 1800.0
const longest_turn = 5

// Goes through poses 1 to `count`, by the longest steps that it can. Rounding may refuse a short
// step and allow a longer one, and trying them all lets a key take back what its opposite did.
fn advance(edit route: Route, count: Int, longest: Int, pose_at: fn(Int) -> Pose) -> List<Pose> {
  var done = 0
  while done < count and not route.is_in() {
    var size = min(longest, count - done)
    while not route.step(pose_at(done + size)) {
      if size == 1 { return [pose_at(done + 1)] }
      size -= 1
    }

    done += size
  }

  []
}

// Moves in a straight line, by this many millimeters.
pub fn push(edit route: Route, x: Int, y: Int) -> List<Pose> {
  (from, count) = (route.end(), max(x.abs(), y.abs()))
  advance(edit route, count, longest_push, done => Pose {
    ..from,
    x: from.x + (2 * x * done + count).floor_div(2 * count),
    y: from.y + (2 * y * done + count).floor_div(2 * count),
  })
}

// Turns about the case's middle. The notches are counted from the angle `zero`, so that rounding
// never adds up.
pub fn turn(edit route: Route, notches: Int, zero: F64) -> List<Pose> {
  from = route.end()
  (start, sense) = (((from.radians() - zero) / notch).round(), if notches < 0 { -1.0 } else { 1.0 })
  advance(
    edit route,
    notches.abs(),
    longest_turn,
    done => Pose(F64(from.x), F64(from.y), zero + (start + sense * F64(done)) * notch),
  )
}
