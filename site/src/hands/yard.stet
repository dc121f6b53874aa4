// The stretch of street where a case can be moved by hand, in the frame of the cab that's tried.
import ../dispatch/lineup { Lineup }
import ../rules/cab { Wall, wall_thickness }
import ../rules/fare { Fare, Place }
import ../rules/shape { Pose }
import ../street/cast { waiting_position }
import ../street/layout { Layout }

// The case can lie along the cab on either side of the door, with this much to spare.
const elbow_room = 300

// It runs from x = `left` to x = `right`, and the far row of cabs is at y = `back`.
pub data Yard { left: Int, right: Int, back: Int }

pub fn Yard.new(fare: Fare, place: Place) -> Yard {
  reach = fare.shape.length() + elbow_room
  Yard {
    left: -reach,
    right: fare.offers[place].cab.door + reach,
    back: -wall_thickness - Layout(fare).between_rows().to_int_clamped(),
  }
}

// The next cab along needs none, since a cab's own walls go on past it.
pub fn Yard.fence(self) -> List<Wall> {
  beyond = @back - wall_thickness
  [
    Wall { min_x: @left - wall_thickness, max_x: @left, min_y: beyond, max_y: 0 },
    Wall { min_x: @right, max_x: @right + wall_thickness, min_y: beyond, max_y: 0 },
    Wall { min_x: @left, max_x: @right, min_y: beyond, max_y: @back },
  ]
}

// Opposite the door, at the slant that it waited at, and far enough out to be turned right round.
pub fn pose_by_door(lineup: Lineup, place: Place) -> Pose {
  layout = Layout(lineup.fare)
  Pose(
    F64(lineup.fare.offers[place].cab.door) / 2.0,
    -F64(wall_thickness) - layout.between_rows() / 2.0,
    waiting_position(lineup).radians - layout.bay(place).radians,
  )
}
