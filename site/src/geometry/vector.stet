// Floats are for proposing and for drawing. No verdict rests on them.
import ./shape { Disc }

pub data Vector { x: F64 = 0.0, y: F64 = 0.0 }
pub Vector is vector

pub fn center(disc: Disc) -> Vector { Vector { x: F64(disc.x), y: F64(disc.y) } }

// The point that's `padding` outside a disc's edge, in the direction `out`, whose length is 1.
pub fn rim(disc: Disc, out: Vector, padding: F64 = 0.0) -> Vector {
  center(disc) + out * (F64(disc.radius) + padding)
}

pub fn Vector.length(self) -> F64 { (@x * @x + @y * @y).sqrt() }

// A quarter turn, from the x axis toward the y axis.
pub fn Vector.across(self) -> Vector { Vector { x: -@y, y: @x } }

// The outward directions of a tube's two straight sides, each of length 1. There are none if one
// disc lies inside the other.
pub fn side_directions(from: Disc, to: Disc) -> List<Vector> {
  span = center(to) - center(from)
  taper = F64(from.radius - to.radius)
  if span.length() <= taper.abs() { return [] }
  along = span / span.length()
  lean = taper / span.length()
  out = along.across() * (1.0 - lean * lean).sqrt()
  [along * lean + out, along * lean - out]
}

pub fn Vector.at_angle(radians: F64) -> Vector { Vector { x: radians.cos(), y: radians.sin() } }

// Turns it through the angle of `turn`, whose length is 1.
pub fn Vector.turned_by(self, turn: Vector) -> Vector { self * turn.x + @across() * turn.y }

pub fn Vector.radians(self) -> F64 { @y.atan2(@x) }

pub fn Vector.direction(self) -> Vector { self / @length() }

pub fn Vector.dot(self, other: Vector) -> F64 { @x * other.x + @y * other.y }
