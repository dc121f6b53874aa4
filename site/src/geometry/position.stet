// A place and an angle in floats, which is also a frame that other things can be placed in.
import math { pi, tau }
import ./shape { Pose }
import ./vector { Vector }

pub data Position { at: Vector, radians: F64 = 0.0 }

pub fn position(pose: Pose) -> Position {
  Position { at: Vector { x: F64(pose.x), y: F64(pose.y) }, radians: pose.radians() }
}

// Takes a point from this position's own frame to the one that the position is in.
pub fn Position.apply(self, point: Vector) -> Vector {
  @at + point.turned_by(Vector.at_angle(@radians))
}

// The inverse of `apply`.
pub fn Position.unapply(self, point: Vector) -> Vector {
  (point - @at).turned_by(Vector.at_angle(-@radians))
}

// What `apply` does for a point, this does for a whole position.
pub fn Position.place(self, inner: Position) -> Position {
  Position { at: @apply(inner.at), radians: @radians + inner.radians }
}

// Part of the way to another position, turning the short way round.
pub fn Position.toward(self, other: Position, share: F64) -> Position {
  turn = short_way_round(other.radians - @radians)
  Position { at: @at + (other.at - @at) * share, radians: @radians + turn * share }
}

pub fn short_way_round(radians: F64) -> F64 { (radians + pi).floor_mod(tau) - pi }

pub fn Position.transform(self) -> Text {
  "translate({@at.x.to_fixed(1)} {@at.y.to_fixed(1)}) rotate({@radians.to_degrees().to_fixed(2)})"
}
