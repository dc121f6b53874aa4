// The stretch of street where a case can be moved by hand, in the frame of the cab that's tried.
import ../dispatch/lineup { Lineup }
import ../geometry/position { Position }
import ../geometry/shape { Pose }
import ../geometry/vector { Vector }
import ../rules/cab { Wall, wall_thickness }
import ../rules/fare { Fare, Place }
import ../street/cast { waiting_position }
import ../street/layout { Camera, Layout, camera_on }

// The case can lie along the cab on either side of the door, with this much to spare.
const elbow_room = 300

// The picture goes on this far past the yard.
const border = 130

// It runs from x = `left` to x = `right`, and from the far row of cabs at y = `back` to the end of
// the cabin at y = `front`. `bay` is where that frame is on the street.
pub data Yard { left: Int, right: Int, back: Int, front: Int, bay: Position }

pub fn Yard.new(fare: Fare, place: Place) -> Yard {
  (cab, layout) = (fare.offers[place].cab, Layout(fare))
  reach = fare.shape.length() + elbow_room
  Yard {
    left: -reach,
    right: max(cab.door + reach, cab.length),
    back: -wall_thickness - layout.between_rows().to_int_clamped(),
    front: cab.depth,
    bay: layout.bay(place),
  }
}

// The next cab along needs none, since a cab's own walls go on past it.
pub fn Yard.fence(self) -> List<Wall> {
  beyond = @back - wall_thickness
  [
    Wall { min_x: @left - wall_thickness, max_x: @left, min_y: beyond, max_y: 0 },
    Wall { min_x: @right, max_x: @right + wall_thickness, min_y: beyond, max_y: 0 },
    Wall { min_x: @left, max_x: @right, min_y: beyond, max_y: @back },
  ]
}

// It takes in the whole yard, and stays still, so that the case keeps under the pointer.
pub fn Yard.camera(self) -> Camera {
  middle = Vector { x: F64(@left + @right), y: F64(@back + @front) } / 2.0
  size = Vector { x: F64(@right - @left + 2 * border), y: F64(@front - @back + 2 * border) }
  camera = camera_on(@bay.apply(middle), size.x, size.y)
  Camera { ..camera, size: size * camera.zoom }
}

// The point on a circle that's nearest to this angle, of those that are `inset` inside the picture.
pub fn Yard.in_picture(self, middle: Vector, radius: F64, radians: F64, inset: F64) -> Vector {
  out = F64(border) - inset
  for degrees in 0..=180 {
    for off in [F64(degrees), F64(-degrees)] {
      point = middle + Vector.at_angle(radians + off.to_radians()) * radius
      if F64(@left) - out <= point.x <= F64(@right) + out
          and F64(@back) - out <= point.y <= F64(@front) + out {
        return point
      }
    }
  }

  panic("the circle is larger than the picture")
}

// Opposite the door, at the slant that it waited at, and far enough out to be turned right round.
pub fn pose_by_door(lineup: Lineup, place: Place) -> Pose {
  layout = Layout(lineup.fare)
  Pose(
    F64(lineup.fare.offers[place].cab.door) / 2.0,
    -F64(wall_thickness) - layout.between_rows() / 2.0,
    waiting_position(lineup).radians - layout.bay(place).radians,
  )
}
