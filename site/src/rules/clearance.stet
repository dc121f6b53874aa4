// Whether a part of a case can get from one place to the next without touching a wall. It can if
// one straight line has the wall on one side, and the part in both places on the other.
import ../geometry/shape { Disc, Part, Ratio, unit }
import ../geometry/vector { Vector, center, side_directions }
import ./cab { Wall }

part clearance_proofs

// A part must stay more than this many millimeters from a wall. That's more than is lost by
// rounding a pose, and by taking a small turn as a straight slide, as turning.stet proves.
pub const clearance = 2

// A disc whose numbers are fractions, all over `scale`.
pub spec data Spot { x: Int, y: Int, radius: Int, scale: Int }

// One way in which a moving part might meet a wall. It weights the part's three discs, to pick a
// disc anywhere in it, and the two ends of the move, to pick any instant. (x, y) is a point to
// touch, over the same scale as that disc.
pub spec data Probe { a: Int, b: Int, c: Int, before: Int, after: Int, x: Int, y: Int }

pub spec fn Probe.is_valid(self) -> Bool {
  @a >= 0
    and @b >= 0
    and @c >= 0
    and @a + @b + @c > 0
    and @before >= 0
    and @after >= 0
    and @before + @after > 0
}

pub spec fn spot(disc: Disc) -> Spot {
  Spot { x: disc.x, y: disc.y, radius: disc.radius + clearance, scale: 1 }
}

pub spec fn mix(p: Spot, p_weight: Int, q: Spot, q_weight: Int) -> Spot {
  Spot {
    x: p_weight * p.x + q_weight * q.x,
    y: p_weight * p.y + q_weight * q.y,
    radius: p_weight * p.radius + q_weight * q.radius,
    scale: p_weight * p.scale + q_weight * q.scale,
  }
}

pub spec fn spot_in(part: Part, probe: Probe) -> Spot {
  mix(mix(spot(part.a), probe.a, spot(part.b), probe.b), 1, spot(part.c), probe.c)
}

pub spec fn touches(p: Spot, wall: Wall, x: Int, y: Int) -> Bool {
  wall.min_x * p.scale <= x <= wall.max_x * p.scale
    and wall.min_y * p.scale <= y <= wall.max_y * p.scale
    and (p.x - x) * (p.x - x) + (p.y - y) * (p.y - y) <= p.radius * p.radius
}

pub spec fn finds_contact(probe: Probe, from: Part, to: Part, wall: Wall) -> Bool {
  moving = mix(spot_in(from, probe), probe.before, spot_in(to, probe), probe.after)
  probe.is_valid() and touches(moving, wall, probe.x, probe.y)
}

// No point of the part comes within `clearance` of any point of the wall, at any instant of a
// straight slide from one place to the other.
pub spec fn never_meets(from: Part, to: Part, wall: Wall) -> Bool {
  opaque
  every probe: Probe { not finds_contact(probe, from, to, wall) }
}

pub fn slides_past(from: Part, to: Part, wall: Wall) -> Bool {
  claim if result { never_meets(from, to, wall) }

  direction = find_direction(from, to, wall) else return false
  proof separated_never_meets(from, to, wall, direction)
  true
}

// The way from a wall to a part, at right angles to the line between them.
data Direction { x: Ratio, y: Ratio } where x * x + y * y <= unit * unit

const axes = [
  Direction { x: unit, y: 0 },
  Direction { x: -unit, y: 0 },
  Direction { x: 0, y: unit },
  Direction { x: 0, y: -unit },
]

// How far the wall reaches in this direction.
fn Direction.reach(self, wall: Wall) -> Int {
  max(@x * wall.min_x, @x * wall.max_x) + max(@y * wall.min_y, @y * wall.max_y)
}

fn Direction.clears(self, disc: Disc, reach: Int) -> Bool {
  @x * disc.x + @y * disc.y - (disc.radius + clearance) * unit > reach
}

fn Direction.separates(self, from: Part, to: Part, wall: Wall) -> Bool {
  reach = @reach(wall)
  @clears(from.a, reach)
    and @clears(from.b, reach)
    and @clears(from.c, reach)
    and @clears(to.a, reach)
    and @clears(to.b, reach)
    and @clears(to.c, reach)
}

fn find_direction(from: Part, to: Part, wall: Wall) -> Direction? {
  claim if result is some(direction) { direction.separates(from, to, wall) }

  for direction in axes {
    if direction.separates(from, to, wall) { return direction }
  }

  for direction in slanted_directions(from, to, wall) {
    if direction.separates(from, to, wall) { return direction }
  }

  none
}

// Near a corner of the doorway, the line lies along a side of the part or faces one of its discs.
// These are only guesses, so a mistake here could refuse a move but never allow one.
fn slanted_directions(from: Part, to: Part, wall: Wall) -> List<Direction> {
  discs = [from.a, from.b, from.c, to.a, to.b, to.c]
  var guesses = List<Vector>()
  for i, disc in discs {
    for other in discs[..i] {
      guesses.append(side_directions(disc, other).map(outward => -outward))
    }

    for x in [wall.min_x, wall.max_x] {
      for y in [wall.min_y, wall.max_y] {
        guesses.push(center(disc) - Vector { x: F64(x), y: F64(y) })
      }
    }
  }

  guesses.filter_map(direction_of)
}

fn direction_of(guess: Vector) -> Direction? {
  // It's made a little short, so that rounding can't make it longer than a unit.
  scaled = guess * (F64(unit - 1) / guess.length())
  Direction { x: try scaled.x.round().to_int(), y: try scaled.y.round().to_int() }
}
