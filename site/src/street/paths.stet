// SVG paths for a case, made from the same discs that the rules check.
import math { tau }
import ../geometry/shape { Disc, Part, Shape }
import ../geometry/vector { Vector, rim, side_directions }

// A straight side of a part, which runs from one disc to another and faces `out`.
data Side { from: Disc, to: Disc, out: Vector }

// The case's outline, drawn `inset` millimeters inside its true edge.
pub fn shape_path(shape: Shape, inset: F64 = 0.0) -> Text {
  shape.parts.map(part => part_path(part, inset)).join(" ")
}

pub fn part_path(part: Part, inset: F64) -> Text {
  sides = sides_of(part)
  first = sides.first() else return circle_path(part, inset)
  var path = "M {path_point(first.from, first.out, inset)}"
  for i, side in sides {
    next = sides[(i + 1) % sides.size]
    radius = F64(side.to.radius) - inset
    sweep = (next.out.radians() - side.out.radians()).floor_mod(tau)
    path.add(" L {path_point(side.to, side.out, inset)}")

    // SVG finds an arc's center from its ends. For nearly half a circle, rounding those would move
    // it by millimeters, so each arc is drawn in two halves.
    for out in [Vector.at_angle(side.out.radians() + sweep / 2.0), next.out] {
      path.add(" A {radius} {radius} 0 0 1 {path_point(side.to, out, inset)}")
    }
  }

  path + " Z"
}

// The sides in order, all the way round. One that would cut through the third disc isn't a side.
fn sides_of(part: Part) -> List<Side> {
  discs = Shape { parts: [part] }.discs()
  var sides = List<Side>()
  for from in discs {
    for to in discs {
      out = side_directions(from, to).last() else continue
      if discs.all(other => reach(other, out) <= reach(from, out) + 0.001) {
        sides.push(Side { from, to, out })
      }
    }
  }

  sides.sort_with((a, b) => a.out.radians() < b.out.radians())
  sides
}

fn reach(disc: Disc, out: Vector) -> F64 {
  F64(disc.x) * out.x + F64(disc.y) * out.y + F64(disc.radius)
}

// A part with no sides is just its largest disc.
fn circle_path(part: Part, inset: F64) -> Text {
  disc = part.discs().max_by(it => it.radius) else part.a
  (east, west) =
    (path_point(disc, Vector { x: 1.0 }, inset), path_point(disc, Vector { x: -1.0 }, inset))
  radius = F64(disc.radius) - inset
  "M {east} A {radius} {radius} 0 0 1 {west} A {radius} {radius} 0 0 1 {east} Z"
}

fn path_point(disc: Disc, out: Vector, inset: F64) -> Text {
  point = rim(disc, out, padding: -inset)
  "{point.x.to_fixed(1)} {point.y.to_fixed(1)}"
}
