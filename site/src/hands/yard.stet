// The stretch of street where a case can be moved by hand, in the frame of the cab that's tried.
import ../dispatch/layout { Layout, waiting_position }
import ../dispatch/lineup { Lineup }
import ../geometry/position { Position }
import ../geometry/shape { Pose }
import ../rules/cab { Wall, wall_thickness }
import ../rules/fare { Fare, Place }

// The case can lie along the cab on either side of the door, with this much to spare.
const elbow_room = 300

// It runs from x = `left` to x = `right`, and from the far row of cabs at y = `back` to the end of
// the cabin at y = `front`. `bay` is where that frame is on the street.
pub data Yard { left: Int, right: Int, back: Int, front: Int, bay: Position }

pub fn Yard.new(fare: Fare, place: Place) -> Yard {
  (cab, layout) = (fare.offers[place].cab, Layout(fare))
  reach = fare.shape.length() + elbow_room
  Yard {
    left: -reach,
    right: max(cab.door + reach, cab.length),
    back: -wall_thickness - layout.between_rows().to_int_clamped(),
    front: cab.depth,
    bay: layout.bay(place),
  }
}

// The next cab along needs none, since a cab's own walls go on past it.
pub fn Yard.fence(self) -> List<Wall> {
  beyond = @back - wall_thickness
  [
    Wall { min_x: @left - wall_thickness, max_x: @left, min_y: beyond, max_y: 0 },
    Wall { min_x: @right, max_x: @right + wall_thickness, min_y: beyond, max_y: 0 },
    Wall { min_x: @left, max_x: @right, min_y: beyond, max_y: @back },
  ]
}

// Opposite the door, at the slant that it waited at, and far enough out to be turned right round.
pub fn pose_by_door(lineup: Lineup, place: Place) -> Pose {
  layout = Layout(lineup.fare)
  Pose(
    F64(lineup.fare.offers[place].cab.door) / 2.0,
    -F64(wall_thickness) - layout.between_rows() / 2.0,
    waiting_position(lineup).radians - layout.bay(place).radians,
  )
}
