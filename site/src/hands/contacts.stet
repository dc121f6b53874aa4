// Where a case is up against something. This is in floats, since it only guides a slide and places
// the marks.
import ../geometry/shape { Disc, Part, Pose }
import ../geometry/vector { Vector, center, rim, side_directions }
import ../rules/cab { Wall }
import ../rules/route { Route }

// `spot` is on the wall, and `out` is the direction from there to the case.
pub data Contact { spot: Vector, out: Vector }

// Each place where the route's case, in this pose, is within `gap` of a wall or the fence.
pub fn contacts(route: Route, pose: Pose, gap: F64) -> List<Contact> {
  var found = List<Contact>()
  walls = route.fence + route.cab().walls()
  for part in route.fare.shape.parts {
    placed = pose.place_part(part)
    for contact in at_discs(placed, walls, gap) + at_sides(placed, walls, gap) {
      if not found.has(contact) { found.push(contact) }
    }
  }

  found
}

fn at_discs(part: Part, walls: [Wall], gap: F64) -> List<Contact> {
  var found = List<Contact>()
  for disc in part.discs() {
    for wall in walls {
      spot = Vector {
        x: F64(disc.x.clamp(wall.min_x, wall.max_x)),
        y: F64(disc.y.clamp(wall.min_y, wall.max_y)),
      }

      off = center(disc) - spot
      if off.length() <= F64(disc.radius) + gap {
        found.push(Contact { spot, out: off.direction() })
      }
    }
  }

  found
}

// Between its discs, a straight side can only meet a wall at a corner.
fn at_sides(part: Part, walls: [Wall], gap: F64) -> List<Contact> {
  var found = List<Contact>()
  for (from, to) in [(part.a, part.b), (part.b, part.c), (part.c, part.a)] {
    for facing in side_directions(from, to) {
      (start, end) = (rim(from, facing), rim(to, facing))
      for wall in walls {
        for spot in corners(wall) {
          is_beside = (spot - start).dot(end - start) > 0.0 and (spot - end).dot(start - end) > 0.0
          if is_beside and (spot - start).dot(facing).abs() <= gap {
            found.push(Contact { spot, out: -facing })
          }
        }
      }
    }
  }

  found
}

fn corners(wall: Wall) -> [Vector; 4] {
  (left, right, near, far) = (F64(wall.min_x), F64(wall.max_x), F64(wall.min_y), F64(wall.max_y))
  [
    Vector { x: left, y: near },
    Vector { x: right, y: near },
    Vector { x: left, y: far },
    Vector { x: right, y: far },
  ]
}
