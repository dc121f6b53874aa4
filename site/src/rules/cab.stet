// A cab, seen from above. Its cabin runs from (0, 0) to (length, depth). The side that faces the
// curb is just below y = 0, and the doorway in it runs from x = 0 to x = door.
import json { Json }
import ../geometry/shape { Disc, Length, Mm }

pub const wall_thickness = 50

// The walls go on this far, so a case that misses them also misses the hood and the next cab.
const far = 20_000

pub data Cab { door: Length, length: Length, depth: Length }
pub Cab is Json

// A solid rectangle, with its edges.
pub data Wall { min_x: Mm, max_x: Mm, min_y: Mm, max_y: Mm }

pub spec fn Wall.covers(self, x: Int, y: Int) -> Bool {
  @min_x <= x <= @max_x and @min_y <= y <= @max_y
}

pub spec fn Wall.is_within(self, other: Wall) -> Bool {
  other.min_x <= @min_x
    and @max_x <= other.max_x
    and other.min_y <= @min_y
    and @max_y <= other.max_y
}

pub fn Cab.walls(self) -> [Wall; 4] {
  // Everything is solid except the pavement, the doorway and the cabin.
  claim every x: Mm {
    every y: Mm {
      y < -wall_thickness
        or (0 < x < @door and y <= 0)
        or (0 < x < @length and 0 < y < @depth)
        or any wall in result { wall.covers(x, y) }
    }
  }

  [@front_wall(), @curb_wall(), @rear_wall(), @far_wall()]
}

pub fn Cab.front_wall(self) -> Wall {
  Wall { min_x: -far, max_x: 0, min_y: -wall_thickness, max_y: far }
}

pub fn Cab.curb_wall(self) -> Wall {
  Wall { min_x: @door, max_x: far, min_y: -wall_thickness, max_y: 0 }
}

fn Cab.rear_wall(self) -> Wall { Wall { min_x: @length, max_x: far, min_y: 0, max_y: far } }

fn Cab.far_wall(self) -> Wall { Wall { min_x: -far, max_x: far, min_y: @depth, max_y: far } }

pub fn is_on_pavement(disc: Disc) -> Bool { disc.y + disc.radius < -wall_thickness }

pub fn Cab.holds(self, disc: Disc) -> Bool {
  disc.radius <= disc.x <= @length - disc.radius and disc.radius <= disc.y <= @depth - disc.radius
}

// A cab's size is its cabin's, and says nothing about its door.
pub fn Cab.is_smaller_than(self, other: Cab) -> Bool {
  @length < other.length and @depth < other.depth
}

// The least by which its door, its length and its depth exceed another cab's. It's negative if any
// of them falls short.
pub fn Cab.spare_over(self, other: Cab) -> Int {
  min(@door - other.door, min(@length - other.length, @depth - other.depth))
}

// Whether it's at least as large as `other` would be with `less` taken off all three measurements.
pub spec fn Cab.is_at_least(self, other: Cab, less: Int) -> Bool {
  @door >= other.door - less and @length >= other.length - less and @depth >= other.depth - less
}
