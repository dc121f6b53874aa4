// Why a separating line is enough. Being beyond a line survives any mixing of discs, and a disc
// that's beyond the line can't touch what's behind it.
part of clearance

// How far a spot is beyond the line that touches the wall, times its scale.
spec fn lead(p: Spot, d: Direction, reach: Int) -> Int {
  d.x * p.x + d.y * p.y - p.radius * unit - reach * p.scale
}

proof fn lead_of_mix(p: Spot, u: Int, q: Spot, v: Int, d: Direction, reach: Int) {
  claim lead(mix(p, u, q, v), d, reach) == u * lead(p, d, reach) + v * lead(q, d, reach)
}

proof fn inside_is_beyond(part: Part, probe: Probe, d: Direction, reach: Int) {
  require probe.is_valid()
  require d.clears(part.a, reach), d.clears(part.b, reach), d.clears(part.c, reach)
  claim lead(spot_in(part, probe), d, reach) > 0
  claim spot_in(part, probe).radius >= 0 and spot_in(part, probe).scale > 0

  // The first two discs are mixed, and then the third is mixed in.
  lead_of_mix(spot(part.a), probe.a, spot(part.b), probe.b, d, reach)
  lead_of_mix(mix(spot(part.a), probe.a, spot(part.b), probe.b), 1, spot(part.c), probe.c, d, reach)
}

// This is the Cauchy–Schwarz inequality: nothing is shorter than its own shadow.
proof fn longer_than_its_shadow(dx: Int, dy: Int, x: Int, y: Int, radius: Int) {
  require dx * dx + dy * dy <= unit * unit, radius >= 0, dx * x + dy * y > radius * unit
  claim x * x + y * y > radius * radius

  shadow = dx * x + dy * y
  aside = dx * y - dy * x

  // The shadow and what's left aside are the legs of a right triangle.
  prove shadow * shadow + aside * aside == (dx * dx + dy * dy) * (x * x + y * y)
  product_grows(radius * unit + 1, radius * unit + 1, shadow, shadow)
  prove aside * aside >= 0
}

proof fn within_reach(d: Int, low: Int, high: Int, scale: Int, x: Int) {
  require scale > 0, low * scale <= x <= high * scale
  claim d * x <= max(d * low, d * high) * scale
}

proof fn beyond_never_touches(p: Spot, wall: Wall, d: Direction, x: Int, y: Int) {
  require p.scale > 0, p.radius >= 0, lead(p, d, d.reach(wall)) > 0
  claim not touches(p, wall, x, y)

  if touches(p, wall, x, y) {
    within_reach(d.x, wall.min_x, wall.max_x, p.scale, x)

    // The point is behind the line in y, just as it is in x.
    within_reach(d.y, wall.min_y, wall.max_y, p.scale, y)
    longer_than_its_shadow(d.x, d.y, p.x - x, p.y - y, p.radius)
  }
}

proof fn probe_finds_nothing(probe: Probe, from: Part, to: Part, wall: Wall, d: Direction) {
  require d.separates(from, to, wall)
  claim not finds_contact(probe, from, to, wall)

  if probe.is_valid() {
    (start, end) = (spot_in(from, probe), spot_in(to, probe))
    inside_is_beyond(from, probe, d, d.reach(wall))
    inside_is_beyond(to, probe, d, d.reach(wall))
    lead_of_mix(start, probe.before, end, probe.after, d, d.reach(wall))
    beyond_never_touches(mix(start, probe.before, end, probe.after), wall, d, probe.x, probe.y)
  }
}

proof fn separated_never_meets(from: Part, to: Part, wall: Wall, d: Direction) {
  require d.separates(from, to, wall)
  claim never_meets(from, to, wall)

  prove every probe: Probe { not finds_contact(probe, from, to, wall) } by {
    probe_finds_nothing(probe, from, to, wall, d)
  }
}

// A definition that nothing could break would prove nothing. This shows that `never_meets` does
// catch a ball that jumps through a wall, though it's clear before and after.
pub proof fn a_jump_is_caught() {
  spec before = Disc { x: -200, y: 50, radius: 10 }
  spec after = Disc { x: 300, y: 50, radius: 10 }
  spec from = Part { a: before, b: before, c: before }
  spec to = Part { a: after, b: after, c: after }
  spec wall = Wall { min_x: 0, max_x: 100, min_y: 0, max_y: 100 }
  claim not never_meets(from, to, wall)

  // Halfway through the move, it covers the middle of the wall.
  prove finds_contact(
    Probe { a: 1, b: 0, c: 0, before: 1, after: 1, x: 100, y: 100 },
    from,
    to,
    wall,
  )
}

pub proof fn less_wall_is_never_met(from: Part, to: Part, wall: Wall, less: Wall) {
  require never_meets(from, to, wall), less.is_within(wall)
  claim never_meets(from, to, less)

  prove every probe: Probe { not finds_contact(probe, from, to, less) } by {
    moving = mix(spot_in(from, probe), probe.before, spot_in(to, probe), probe.after)
    if finds_contact(probe, from, to, less) {
      touches_more_wall(moving, wall, less, probe.x, probe.y)
    }
  }
}

pub proof fn touches_more_wall(p: Spot, wall: Wall, less: Wall, x: Int, y: Int) {
  require p.scale >= 0, less.is_within(wall), touches(p, less, x, y)
  claim touches(p, wall, x, y)
}
