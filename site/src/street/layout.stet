// Where everything stands. The musician waits on an island of pavement at the origin, with two cabs
// along each of its curbs, so that all four are about as near. Distances are still in millimeters.
import math { pi }
import ../geometry/position { Position }
import ../geometry/vector { Vector }
import ../rules/cab { Cab, wall_thickness }
import ../rules/fare { Fare, Place }

// How far a cab's body goes on in front of its cabin, and behind it.
pub const nose = 1050.0
pub const tail = 360.0

// From the inside of a cab's wall to the edge of the pavement.
const gutter = 130.0

// The size of the picture that the camera fills.
const frame = Vector { x: 1200.0, y: 1000.0 }

// `size` is the part of the frame that has to be in view.
pub data Camera { center: Vector, zoom: F64, size: Vector = frame }

pub fn camera_on(center: Vector, width: F64, height: F64) -> Camera {
  Camera { center, zoom: min(frame.x / width, frame.y / height) }
}

// The curbs are at y = ±`curb`, and the cabs' middles are at x = ±`column`.
pub type Layout { pub readonly curb: F64, column: F64, cabs: List<Cab> }

pub fn Layout.new(fare: Fare) -> Layout {
  cabs = fare.offers.map(offer => offer.cab)
  longest = F64(cabs[cabs.size - 1].length) + nose + tail
  Layout { curb: F64(fare.shape.length()) / 2.0 + 130.0, column: longest / 2.0 + 130.0, cabs }
}

// The cabs along the top are turned right round, so that their doors face the island too.
pub fn is_turned(place: Place) -> Bool { place < 2 }

// The frame of the cab in this place. They're in reading order.
pub fn Layout.bay(self, place: Place) -> Position {
  x = if place % 2 == 0 { -@column } else { @column }
  middle = (F64(@cabs[place].length) + tail - nose) / 2.0
  if is_turned(place) {
    Position { at: Vector { x: x + middle, y: -@curb - gutter }, radians: pi }
  } else {
    Position { at: Vector { x: x - middle, y: @curb + gutter } }
  }
}

// From the side of one row of cabs to the side of the other.
pub fn Layout.between_rows(self) -> F64 { 2.0 * (@curb + gutter - F64(wall_thickness)) }

pub fn Layout.overview(self) -> Camera {
  (top, bottom) = (F64(@cabs[1].depth), F64(@cabs[3].depth))
  height = top + bottom + 2.0 * (@curb + gutter) + 700.0
  camera_on(Vector { y: (bottom - top) / 2.0 }, 4.0 * @column + 100.0, height)
}

// One cab, with this much of the pavement beside it. A cab along the bottom is given more road, so
// that the film's controls don't cover its far corner.
pub fn Layout.close_up(self, place: Place, pavement: F64) -> Camera {
  (length, depth) = (F64(@cabs[place].length), F64(@cabs[place].depth))
  road = if is_turned(place) { 350.0 } else { 620.0 }
  center = Vector { x: length / 2.0 - 300.0, y: (depth + road - pavement) / 2.0 }
  camera_on(@bay(place).apply(center), length + 1650.0, depth + road + pavement)
}
