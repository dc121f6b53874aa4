// Which part of the street is in the picture.
import ../dispatch/layout { Layout, gutter, is_turned }
import ../geometry/vector { Vector }
import ../hands/yard { Yard }
import ../rules/fare { Place }

// The size of the picture that the camera fills.
const frame = Vector { x: 1200.0, y: 1000.0 }

// The picture goes on this far past a try's yard.
const border = 130

// `size` is the part of the frame that has to be in view.
pub data Camera { center: Vector, zoom: F64, size: Vector = frame }

fn camera_on(center: Vector, width: F64, height: F64) -> Camera {
  Camera { center, zoom: min(frame.x / width, frame.y / height) }
}

pub fn overview(layout: Layout) -> Camera {
  (top, bottom) = (F64(layout.cabs[1].depth), F64(layout.cabs[3].depth))
  height = top + bottom + 2.0 * (layout.curb + gutter) + 700.0
  camera_on(Vector { y: (bottom - top) / 2.0 }, 4.0 * layout.column + 100.0, height)
}

// One cab, with this much of the pavement beside it. A cab along the bottom is given more road, so
// that the film's controls don't cover its far corner.
pub fn close_up(layout: Layout, place: Place, pavement: F64) -> Camera {
  (length, depth) = (F64(layout.cabs[place].length), F64(layout.cabs[place].depth))
  road = if is_turned(place) { 350.0 } else { 620.0 }
  center = Vector { x: length / 2.0 - 300.0, y: (depth + road - pavement) / 2.0 }
  camera_on(layout.bay(place).apply(center), length + 1650.0, depth + road + pavement)
}

// This takes in the whole yard, and stays still, so that the case keeps under the pointer.
pub fn over_yard(yard: Yard) -> Camera {
  middle = Vector { x: F64(yard.left + yard.right), y: F64(yard.back + yard.front) } / 2.0
  size = Vector {
    x: F64(yard.right - yard.left + 2 * border),
    y: F64(yard.front - yard.back + 2 * border),
  }

  camera = camera_on(yard.bay.apply(middle), size.x, size.y)
  Camera { ..camera, size: size * camera.zoom }
}

// The point on a circle that's nearest to this angle, of those that are `inset` inside the picture
// of a yard.
pub fn in_picture(yard: Yard, middle: Vector, radius: F64, radians: F64, inset: F64) -> Vector {
  out = F64(border) - inset
  for degrees in 0..=180 {
    for off in [F64(degrees), F64(-degrees)] {
      point = middle + Vector.at_angle(radians + off.to_radians()) * radius
      if F64(yard.left) - out <= point.x <= F64(yard.right) + out
          and F64(yard.back) - out <= point.y <= F64(yard.front) + out {
        return point
      }
    }
  }

  panic("the circle is larger than the picture")
}
