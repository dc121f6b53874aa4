// The outline of a case, seen from above, and the places where it can be put. The rules measure in
// whole millimeters, so that no verdict depends on how a float was rounded.

// A coordinate, which is never more than 20 meters from the cab's door.
pub type Mm = Int where -20_000 <= it <= 20_000
pub type Length = Int where 0 <= it <= 10_000

pub data Disc { x: Mm, y: Mm, radius: Length }

// The solid area inside a rubber band that's stretched round three discs. For a tube, two of them
// are the same.
pub data Part { a: Disc, b: Disc, c: Disc }

pub fn tube(from: Disc, to: Disc) -> Part { Part { a: from, b: to, c: to } }

pub fn Part.discs(self) -> [Disc; 3] { [@a, @b, @c] }

// A rigid case, which covers whatever one of its parts covers.
pub data Shape { parts: List<Part> }

// Each of the shape's discs, once.
pub fn Shape.discs(self) -> List<Disc> {
  var found = List<Disc>()
  for part in @parts {
    for disc in part.discs() {
      if not found.has(disc) { found.push(disc) }
    }
  }

  found
}

// From end to end along its own x axis.
pub fn Shape.length(self) -> Int {
  discs = @discs()
  (discs.map(it => it.x + it.radius).max() else 0)
    - (discs.map(it => it.x - it.radius).min() else 0)
}

// From side to side along its own y axis.
pub fn Shape.width(self) -> Int {
  discs = @discs()
  (discs.map(it => it.y + it.radius).max() else 0)
    - (discs.map(it => it.y - it.radius).min() else 0)
}

// A cosine or a sine of 1 is stored as this.
pub const unit = 10_000

pub type Ratio = Int where -unit <= it <= unit

// A turn about the shape's origin, and then a move to (x, y). The condition stops a pose from
// shrinking the case to get it in, beyond the rounding of its cosine and sine.
pub data Pose { x: Mm, y: Mm, cos: Ratio, sin: Ratio }
  where (unit - 1) * (unit - 1) <= cos * cos + sin * sin <= (unit + 1) * (unit + 1)

pub fn Pose.new(x: F64, y: F64, radians: F64) -> Pose {
  Pose {
    x: nearest(x),
    y: nearest(y),
    cos: nearest(radians.cos() * F64(unit)),
    sin: nearest(radians.sin() * F64(unit)),
  }
}

pub fn nearest(number: F64) -> Int { number.round().to_int() else panic("a pose isn't finite") }

pub fn Pose.radians(self) -> F64 { F64(@sin).atan2(F64(@cos)) }

// Whether `placed` is where a disc of the shape is in this pose, to the nearest millimeter.
pub spec fn Pose.rounds_to(self, disc: Disc, placed: Disc) -> Bool {
  placed.radius == disc.radius
    and 2 * ((placed.x - @x) * unit - (@cos * disc.x - @sin * disc.y)).abs() <= unit
    and 2 * ((placed.y - @y) * unit - (@sin * disc.x + @cos * disc.y)).abs() <= unit
}

pub spec fn Pose.rounds_part_to(self, part: Part, placed: Part) -> Bool {
  @rounds_to(part.a, placed.a) and @rounds_to(part.b, placed.b) and @rounds_to(part.c, placed.c)
}

// What claims use in place of `place`, which panics for a disc that's beyond the range of Mm. This
// holds such a disc at the edge, where `rounds_to` is false of it.
pub spec fn Pose.rounded(self, disc: Disc) -> Disc {
  Disc {
    x: to_nearest_mm(@x * unit + @cos * disc.x - @sin * disc.y),
    y: to_nearest_mm(@y * unit + @sin * disc.x + @cos * disc.y),
    radius: disc.radius,
  }
}

spec fn to_nearest_mm(units: Int) -> Mm {
  max(-20_000, min((units + unit / 2).floor_div(unit), 20_000))
}

pub spec fn Pose.rounded_part(self, part: Part) -> Part {
  Part { a: @rounded(part.a), b: @rounded(part.b), c: @rounded(part.c) }
}

pub fn Pose.place(self, disc: Disc) -> Disc {
  claim @rounds_to(disc, result) and result == @rounded(disc)

  Disc {
    x: @x + (@cos * disc.x - @sin * disc.y + unit / 2).floor_div(unit),
    y: @y + (@sin * disc.x + @cos * disc.y + unit / 2).floor_div(unit),
    radius: disc.radius,
  }
}

pub fn Pose.place_part(self, part: Part) -> Part {
  claim @rounds_part_to(part, result) and result == @rounded_part(part)

  Part { a: @place(part.a), b: @place(part.b), c: @place(part.c) }
}
