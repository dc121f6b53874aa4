// How a reason is shown: where to hold the case, and the two lengths to compare. It's all in the
// cab's own frame.
import math { pi }
import ../geometry/position { Position, position }
import ../geometry/shape { Disc, Part, Pose }
import ../geometry/vector { Vector, center }
import ../rules/cab { Cab, wall_thickness }
import ../rules/reason { Reason, squared_distance }

pub data Ruler { from: Vector, to: Vector }

// `needs` lies across the case, and `has` across the room that the cab has for it. For a diagonal,
// `berth` is the farthest that the case's far end could go without leaving the cabin.
pub data Exhibit { reason: Reason, case: Position, needs: Ruler, has: Ruler, berth: Disc? = none }

const mid_wall = -F64(wall_thickness) / 2.0

// The case is held much as it would be on `way`, which is the way into a cab that it does fit.
pub fn exhibit(reason: Reason, cab: Cab, way: [Pose]) -> Exhibit {
  match reason.gauge {
    :circle(disc) => in_doorway(reason, cab, center(disc), crossing_angle(disc, way))
    :wedge(part) => wedge_in_doorway(reason, cab, part, way)
    :span(a, b) => {
      last = way[way.size - 1]
      if last.place(a).x < last.place(b).x {
        on_diagonal(reason, cab, a, b)
      } else {
        on_diagonal(reason, cab, b, a)
      }
    }
  }
}

// The case's angle as this disc goes through the door.
fn crossing_angle(disc: Disc, way: [Pose]) -> F64 {
  position(way.first_where(pose => F64(pose.place(disc).y) >= mid_wall) else way[0]).radians
}

// Puts a point of the case at a point of the cab.
fn pinned(point: Vector, to: Vector, radians: F64) -> Position {
  Position { at: to - point.turned_by(Vector.at_angle(radians)), radians }
}

fn in_doorway(reason: Reason, cab: Cab, middle: Vector, radians: F64) -> Exhibit {
  doorway = Vector { x: F64(cab.door) / 2.0, y: mid_wall }
  (needs, has) = (Vector { x: F64(reason.needs) / 2.0 }, Vector { x: F64(reason.has) / 2.0 })
  Exhibit {
    reason,
    case: pinned(middle, doorway, radians),
    needs: Ruler { from: doorway - needs, to: doorway + needs },
    has: Ruler { from: doorway - has, to: doorway + has },
  }
}

// A triangle is narrowest from its longest side to the opposite corner, so that's laid across the
// door.
fn wedge_in_doorway(reason: Reason, cab: Cab, part: Part, way: [Pose]) -> Exhibit {
  turns = [(part.a, part.b, part.c), (part.b, part.c, part.a), (part.c, part.a, part.b)]
  (corner, p, q) = turns.max_by(((_, from, to)) => squared_distance(from, to)) else turns[0]
  side = (center(q) - center(p)).direction()
  foot = center(p) + side * (center(corner) - center(p)).dot(side)
  upright = pi / 2.0 - side.radians()
  is_nearer = (upright - crossing_angle(corner, way)).cos() >= 0.0
  in_doorway(
    reason,
    cab,
    (center(corner) + foot) / 2.0,
    if is_nearer { upright } else { upright + pi },
  )
}

// One end is pushed into the corner by the door, and the other is aimed at the opposite corner.
fn on_diagonal(reason: Reason, cab: Cab, near: Disc, far: Disc) -> Exhibit {
  near_radius = F64(near.radius)
  near_corner = Vector { x: near_radius, y: near_radius }
  berth = Disc { ..far, x: cab.length - far.radius, y: cab.depth - far.radius }
  along = (center(berth) - near_corner).direction()
  from = near_corner - along * near_radius
  Exhibit {
    reason,
    case: pinned(
      center(near),
      near_corner,
      along.radians() - (center(far) - center(near)).radians(),
    ),
    needs: Ruler { from, to: from + along * F64(reason.needs) },
    has: Ruler { from, to: from + along * F64(reason.has) },
    berth,
  }
}
