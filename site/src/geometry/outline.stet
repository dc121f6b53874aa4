// A case's edge as circles and straight lines, from which it's quick to read how wide a slice is.
import ./shape { Disc, Shape }
import ./vector { Vector, center, rim, side_directions }

data Circle { center: Vector, radius: F64 }
data Line { from: Vector, to: Vector }

pub data Extent { low: F64, high: F64 }

const nowhere = Extent { low: F64.infinity(), high: -F64.infinity() }

fn Extent.include(edit self, low: F64, high: F64) {
  if low < @low { @low = low }
  if high > @high { @high = high }
}

pub type Outline { circles: List<Circle>, lines: List<Line> }

// The outline is drawn `padding` millimeters outside the case.
pub fn Outline.new(shape: Shape, padding: F64) -> Outline {
  var lines = List<Line>()
  for part in shape.parts {
    for (from, to) in [(part.a, part.b), (part.b, part.c), (part.c, part.a)] {
      for out in side_directions(from, to) {
        line = Line { from: rim(from, out, padding: padding), to: rim(to, out, padding: padding) }
        if not lines.has(Line { from: line.to, to: line.from }) { lines.push(line) }
      }
    }
  }

  circles =
    shape.discs().map(disc => Circle { center: center(disc), radius: F64(disc.radius) + padding })
  Outline { circles, lines }
}

pub fn Outline.turned(self, radians: F64) -> Outline {
  turn = Vector.at_angle(radians)
  Outline {
    circles: @circles.map(it => Circle { center: it.center.turned_by(turn), radius: it.radius }),
    lines: @lines.map(it => Line { from: it.from.turned_by(turn), to: it.to.turned_by(turn) }),
  }
}

// How far the outline reaches from its origin.
pub fn Outline.radius(self) -> F64 {
  @circles.map(it => it.center.length() + it.radius).max() else 0.0
}

pub fn Outline.heights(self) -> Extent {
  var extent = nowhere
  for circle in @circles {
    extent.include(circle.center.y - circle.radius, circle.center.y + circle.radius)
  }

  extent
}

// The least and greatest x of whatever lies between two values of y, if anything does.
pub fn Outline.slice(self, low: F64, high: F64) -> Extent? {
  var extent = nowhere
  for circle in @circles {
    off = circle.center.y - circle.center.y.clamp(low, high)
    if off.abs() > circle.radius { continue }
    half = (circle.radius * circle.radius - off * off).sqrt()
    extent.include(circle.center.x - half, circle.center.x + half)
  }

  // A line ends on a circle, so it adds something only where it's cut.
  for line in @lines {
    if line.x_at(low) is some(x) { extent.include(x, x) }
    if line.x_at(high) is some(x) { extent.include(x, x) }
  }

  if extent.low <= extent.high { extent } else { none }
}

fn Line.x_at(self, y: F64) -> F64? {
  if (@from.y < y) == (@to.y < y) { return none }
  @from.x + (@to.x - @from.x) * (y - @from.y) / (@to.y - @from.y)
}
