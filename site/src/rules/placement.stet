// Where a case can be, with nothing rounded. This is only for claims.
import ../geometry/shape { Disc }

// An exact turn and move, whose numbers are fractions over `scale`. These come as near as you like
// to any position at all.
pub spec data Placement { cos: Int, sin: Int, x: Int, y: Int, scale: Int }

pub spec fn Placement.is_rigid(self) -> Bool {
  @scale > 0 and @cos * @cos + @sin * @sin == @scale * @scale
}

pub spec fn Placement.x_of(self, disc: Disc) -> Int { @cos * disc.x - @sin * disc.y + @x }
pub spec fn Placement.y_of(self, disc: Disc) -> Int { @sin * disc.x + @cos * disc.y + @y }
