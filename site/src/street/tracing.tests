// Reads an SVG path as a browser would, and measures it against a shape. This shares no geometry
// with paths.stet.
import math { tau }
import ../geometry/shape { Part, Shape }
import ../geometry/vector { Vector }

// The most by which the path is larger or smaller than the shape, in any direction. Each closed
// piece of it stands for one part.
pub fn worst_error(path: Str, shape: Shape) -> F64 {
  outlines = trace_path(path)
  if outlines.size != shape.parts.size { return F64.infinity() }
  var worst = 0.0
  for i, part in shape.parts {
    for degrees in 0..360 by 3 {
      out = Vector.at_angle(F64(degrees).to_radians())
      drawn = outlines[i].map(point => point.dot(out)).max() else panic("an outline is empty")
      worst = max(worst, (drawn - true_reach(part, out)).abs())
    }
  }

  worst
}

pub fn true_reach(part: Part, out: Vector) -> F64 {
  reaches =
    [part.a, part.b, part.c].map(it => F64(it.x) * out.x + F64(it.y) * out.y + F64(it.radius))
  max(reaches[0], max(reaches[1], reaches[2]))
}

// The points along each closed piece of the path.
fn trace_path(path: Str) -> List<List<Vector>> {
  var outlines = List<List<Vector>>(), points = List<Vector>()
  words = path.words().list()
  for i, word in words {
    match word {
      "M" | "L" => points.push(point_at(words, i + 1))
      "A" => {
        expect words[i + 1] == words[i + 2] and words[i + 3..=i + 5] == ["0", "0", "1"]
        from = points.last() else panic("a path starts with an arc")
        points.append(arc(from, point_at(words, i + 6), number(words[i + 1])))
      }
      "Z" => outlines.push(replace(edit points, []))
      else => _ = number(word)
    }
  }

  outlines
}

fn number(word: Str) -> F64 { word.to_float() else panic("{word} isn't a number") }

fn point_at(words: [Str], at: Int) -> Vector {
  Vector { x: number(words[at]), y: number(words[at + 1]) }
}

// SVG works out an arc's center from its ends, and enlarges a circle that's too small to join them.
fn arc(from: Vector, to: Vector, asked: F64) -> List<Vector> {
  half = (to - from) / 2.0
  if half.length() == 0.0 { return [] }
  radius = max(asked, half.length())
  off = (radius * radius - half.length() * half.length()).sqrt()
  middle = from + half + half.direction().across() * off
  start = (from - middle).radians()
  sweep = ((to - middle).radians() - start).floor_mod(tau)
  List.filled_by(101, i => middle + Vector.at_angle(start + sweep * F64(i) / 100.0) * radius)
}
