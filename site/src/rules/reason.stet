// The measurements that rule a cab out, however the case is turned.
import ../geometry/shape { Disc, Length, Part, Shape }
import ./cab { Cab }
import ./placement { Placement }

part reason_proofs

// What's measured: a solid circle or a solid triangle of the case against the door, or its two ends
// against the cabin's diagonal.
pub type Gauge = circle(Disc) | wedge(Part) | span(Disc, Disc)

// The case needs at least `needs` millimeters, where the cab has at most `has`.
pub data Reason { gauge: Gauge, needs: Length, has: Length }

pub fn Reason.shortfall(self) -> Int {
  claim @has + result == @needs

  @needs - @has
}

// Whether a circle whose center is at position / scale lies between 0 and `room`.
spec fn is_within(position: Int, scale: Int, radius: Int, room: Int) -> Bool {
  radius * scale <= position <= (room - radius) * scale
}

spec fn puts_in_cabin(at: Placement, disc: Disc, cab: Cab) -> Bool {
  is_within(at.x_of(disc), at.scale, disc.radius, cab.length)
    and is_within(at.y_of(disc), at.scale, disc.radius, cab.depth)
}

// On the way in, each of a triangle's corners crosses the door's line, y = 0, and the middle one
// does so while the other two are on opposite sides. This is that moment, with the corner and the
// far side both in the doorway.
spec fn threads(at: Placement, corner: Disc, p: Disc, q: Disc, radius: Int, door: Int) -> Bool {
  (p_off, q_off) = (at.y_of(p).abs(), at.y_of(q).abs())
  at.y_of(corner) == 0
    and (at.y_of(p) >= 0 >= at.y_of(q) or at.y_of(p) <= 0 <= at.y_of(q))
    and is_within(at.x_of(corner), at.scale, radius, door)
    and is_within(at.x_of(p) * q_off + at.x_of(q) * p_off, at.scale * (p_off + q_off), radius, door)
}

// The part is solid for at least this far all round the triangle of its discs' centers.
pub spec fn padding(part: Part) -> Int { min(min(part.a.radius, part.b.radius), part.c.radius) }

// Whether this placement does what the gauge says can't be done. Every way in has a moment that
// does.
spec fn beats(at: Placement, gauge: Gauge, cab: Cab) -> Bool {
  match gauge {
    :circle(disc) =>
      at.y_of(disc) == 0 and is_within(at.x_of(disc), at.scale, disc.radius, cab.door)
    :wedge(part) => threads(at, part.a, part.b, part.c, padding(part), cab.door)
      or threads(at, part.b, part.c, part.a, padding(part), cab.door)
      or threads(at, part.c, part.a, part.b, padding(part), cab.door)
    :span(a, b) => puts_in_cabin(at, a, cab) and puts_in_cabin(at, b, cab)
  }
}

pub spec fn is_unbeatable(gauge: Gauge, cab: Cab) -> Bool {
  opaque
  every placement: Placement { not (placement.is_rigid() and beats(placement, gauge, cab)) }
}

spec fn is_disc_of(disc: Disc, shape: Shape) -> Bool {
  any part in shape.parts { disc == part.a or disc == part.b or disc == part.c }
}

spec fn is_piece_of(gauge: Gauge, shape: Shape) -> Bool {
  match gauge {
    :circle(disc) => is_disc_of(disc, shape)
    :wedge(piece) => any part in shape.parts { part == piece }
    :span(a, b) => is_disc_of(a, shape) and is_disc_of(b, shape)
  }
}

spec fn square(n: Int) -> Int { n * n }

// Whether a corner is at least `height` from the line through the other two.
pub spec fn rises(corner: Disc, p: Disc, q: Disc, height: Int) -> Bool {
  cross = (p.x - corner.x) * (q.y - corner.y) - (p.y - corner.y) * (q.x - corner.x)
  cross != 0 and square(cross) >= square(height) * (square(p.x - q.x) + square(p.y - q.y))
}

// The piece is no smaller than the page says, and the cab has no more room for it.
pub spec fn has_true_figures(reason: Reason, cab: Cab) -> Bool {
  match reason.gauge {
    :circle(disc) => reason.needs <= 2 * disc.radius and cab.door <= reason.has
    :wedge(part) => {
      height = reason.needs - 2 * padding(part)
      height > 0
        and rises(part.a, part.b, part.c, height)
        and rises(part.b, part.c, part.a, height)
        and rises(part.c, part.a, part.b, height)
        and cab.door <= reason.has
    }
    :span(a, b) => {
      ends = a.radius + b.radius
      reason.needs >= ends
        and square(reason.needs - ends) <= square(a.x - b.x) + square(a.y - b.y)
        and reason.has >= ends
        and square(cab.length - ends) + square(cab.depth - ends) <= square(reason.has - ends)
    }
  }
}

// The reason is about this case, its figures are true, and no turning gets round it.
pub spec fn is_sound(reason: Reason, shape: Shape, cab: Cab) -> Bool {
  is_piece_of(reason.gauge, shape)
    and reason.needs > reason.has
    and has_true_figures(reason, cab)
    and is_unbeatable(reason.gauge, cab)
}

pub fn Reason.rules_out(self, shape: Shape, cab: Cab) -> Bool {
  claim result == is_sound(self, shape, cab)

  if not @is_true_of(cab) { return false }
  proof true_reason_is_unbeatable(self, cab)
  @gauge.is_of(shape)
}

fn Gauge.is_of(self, shape: Shape) -> Bool {
  match self {
    :circle(disc) => has_disc(shape, disc)
    :wedge(part) => shape.parts.has(part)
    :span(a, b) => has_disc(shape, a) and has_disc(shape, b)
  }
}

fn has_disc(shape: Shape, disc: Disc) -> Bool {
  shape.parts.any(part => part.a == disc or part.b == disc or part.c == disc)
}

fn Reason.is_true_of(self, cab: Cab) -> Bool {
  if @needs <= @has { return false }
  match @gauge {
    :circle(disc) => @has >= cab.door and @needs <= 2 * disc.radius
    :wedge(part) => @has >= cab.door and is_as_wide_as(part, @needs)
    :span(a, b) => is_as_long_as(a, b, @needs) and has_diagonal_within(cab, a, b, @has)
  }
}

pub fn thinnest(part: Part) -> Length { min(part.a.radius, min(part.b.radius, part.c.radius)) }

fn is_as_wide_as(part: Part, width: Length) -> Bool {
  height = width - 2 * thinnest(part)
  height > 0
    and stands_above(part.a, part.b, part.c, height)
    and stands_above(part.b, part.c, part.a, height)
    and stands_above(part.c, part.a, part.b, height)
}

// Whether a corner is at least this far from the line through the other two.
fn stands_above(corner: Disc, p: Disc, q: Disc, height: Int) -> Bool {
  area = doubled_area(corner, p, q)
  area != 0 and area * area >= height * height * squared_distance(p, q)
}

pub fn doubled_area(a: Disc, b: Disc, c: Disc) -> Int {
  (b.x - a.x) * (c.y - a.y) - (b.y - a.y) * (c.x - a.x)
}

pub fn squared_distance(a: Disc, b: Disc) -> Int {
  (a.x - b.x) * (a.x - b.x) + (a.y - b.y) * (a.y - b.y)
}

fn is_as_long_as(a: Disc, b: Disc, length: Length) -> Bool {
  between = length - a.radius - b.radius
  between >= 0 and between * between <= squared_distance(a, b)
}

// A round end can't reach into a corner, so the diagonal is measured between two such ends, each
// pushed as far into its corner as it goes.
fn has_diagonal_within(cab: Cab, a: Disc, b: Disc, limit: Length) -> Bool {
  ends = a.radius + b.radius
  (between, along, across) = (limit - ends, cab.length - ends, cab.depth - ends)
  between >= 0 and between * between >= along * along + across * across
}
