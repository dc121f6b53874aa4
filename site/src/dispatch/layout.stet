// Where everything stands. The musician waits on an island of pavement at the origin, with two cabs
// along each of its curbs, so that all four are about as near. Distances are still in millimeters.
import math { pi }
import ../geometry/position { Position }
import ../geometry/vector { Vector }
import ../rules/cab { Cab, wall_thickness }
import ../rules/fare { Fare, Place }
import ./lineup { Lineup }

// How far a cab's body goes on in front of its cabin, and behind it.
pub const nose = 1050.0
pub const tail = 360.0

// From the inside of a cab's wall to the edge of the pavement.
pub const gutter = 130.0

// The curbs are at y = ±`curb`, and the cabs' middles are at x = ±`column`.
pub type Layout { pub readonly curb: F64, pub readonly column: F64, pub readonly cabs: List<Cab> }

pub fn Layout.new(fare: Fare) -> Layout {
  cabs = fare.offers.map(offer => offer.cab)
  longest = F64(cabs[cabs.size - 1].length) + nose + tail
  Layout { curb: F64(fare.shape.length()) / 2.0 + 130.0, column: longest / 2.0 + 130.0, cabs }
}

// The cabs along the top are turned right round, so that their doors face the island too.
pub fn is_turned(place: Place) -> Bool { place < 2 }

// The frame of the cab in this place. They're in reading order.
pub fn Layout.bay(self, place: Place) -> Position {
  x = if place % 2 == 0 { -@column } else { @column }
  middle = (F64(@cabs[place].length) + tail - nose) / 2.0
  if is_turned(place) {
    Position { at: Vector { x: x + middle, y: -@curb - gutter }, radians: pi }
  } else {
    Position { at: Vector { x: x - middle, y: @curb + gutter } }
  }
}

// From the side of one row of cabs to the side of the other.
pub fn Layout.between_rows(self) -> F64 { 2.0 * (@curb + gutter - F64(wall_thickness)) }

// The case waits on a slant, so that it can't simply be held up against a door.
pub fn waiting_position(lineup: Lineup) -> Position {
  Position { at: Vector {}, radians: F64(lineup.passenger.slant).to_radians() }
}
