// A player who copies a stored way, using only the moves that the keys have.
import math { pi, tau }
import ../dispatch/lineup { Lineup }
import ../geometry/shape { Pose, Shape }
import ../rules/fare { Place }
import ./trial { Trial }

// In the cab's frame, in millimeters and tenths of a degree. A key's is 1 or 10 of just one of
// them.
pub data Stroke { x: Int = 0, y: Int = 0, turn: Int = 0 }

pub fn strike(edit trial: Trial, stroke: Stroke) {
  trial.begin_move()
  if stroke.turn == 0 { trial.push(stroke.x, stroke.y) } else { trial.turn(stroke.turn) }
}

pub fn stored_way(lineup: Lineup, place: Place) -> List<Pose> {
  :fits(way, _) = lineup.fare.offers[place].verdict else panic("the cab doesn't fit")
  way
}

// The strokes that take the case along a way. They end when it's in, or when it can't keep up.
pub fn follow(edit trial: Trial, way: [Pose]) -> List<Stroke> {
  var strokes = List<Stroke>()
  for pose in way {
    while not trial.route.is_in() and strike_toward(edit trial, pose) is some(stroke) {
      strokes.push(stroke)
    }
  }

  strokes
}

fn strike_toward(edit trial: Trial, goal: Pose) -> Stroke? {
  at = trial.route.end()
  radians = (goal.radians() - at.radians() + pi).floor_mod(tau) - pi

  // It's a little under, or it would swing for ever about a goal that's between two notches.
  notches = (radians.to_degrees() * 9.0).round().to_int_clamped()
  for stroke in [
    Stroke { turn: key_for(notches) },
    Stroke { x: key_for(goal.x - at.x) },
    Stroke { y: key_for(goal.y - at.y) },
  ] {
    strike(edit trial, stroke)
    if trial.route.end() != at { return stroke }
  }

  none
}

fn key_for(amount: Int) -> Int {
  if amount.abs() >= 10 { amount.clamp(-10, 10) } else { amount.clamp(-1, 1) }
}

// How far the case reaches out of the cabin, toward the pavement.
pub fn sticks_out(shape: Shape, pose: Pose) -> Int {
  shape.discs().map(it => it.radius - pose.place(it).y).max() else panic("a case has discs")
}

// A way for a bass, round end first, that ends with its neck `out` of the cabin. Its middle is then
// at `x`, and it's at `slant` degrees to the cab's length.
pub fn way_to_doorway(lineup: Lineup, slant: F64, x: Int, out: Int) -> List<Pose> {
  shape = lineup.fare.shape
  var way = stored_way(lineup, lineup.fare.answer).filter(it => sticks_out(shape, it) > 130)
  slanted = Pose(F64(x), 0.0, (slant - 180.0).to_radians())
  way.push(Pose { ..slanted, y: sticks_out(shape, slanted) - out })
  way
}
