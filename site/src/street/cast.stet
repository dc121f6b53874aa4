// Where the case and its owner are.
import math { pi }
import ../dispatch/lineup { Lineup }
import ../geometry/outline { Outline }
import ../geometry/position { Position }
import ../geometry/vector { Vector, center, rim }
import ../rules/fare { Fare }

// From the edge of the case to the middle of the musician.
const arms_length = 230.0

// A long case that's turning would swing into the cabs, so it's held back from the curb.
pub fn kept_on_pavement(case: Position, outline: Outline, curb: F64) -> Position {
  reach = outline.turned(case.radians).heights()
  y = case.at.y.clamp(-curb - reach.low, curb - reach.high)
  Position { ..case, at: Vector { ..case.at, y } }
}

// Where the musician holds the case, in its own frame. That's behind the end that goes in last.
pub fn grip(fare: Fare) -> Position {
  first = fare.best_way()[0]
  hindmost = fare.shape.discs().min_by(disc => first.place(disc).y - disc.radius)
    else panic("a case has discs")
  out = center(hindmost).direction()
  Position { at: rim(hindmost, out, padding: arms_length), radians: out.radians() + pi }
}

// The musician follows the case, but stays on the pavement.
pub fn musician_position(case: Position, grip: Position, curb: F64) -> Position {
  held = case.place(grip)
  Position { ..held, at: Vector { ..held.at, y: held.at.y.clamp(-curb + 180.0, curb - 180.0) } }
}
