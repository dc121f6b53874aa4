// Why no turning gets round a measurement.
part of reason

proof fn keeps_distance(at: Placement, a: Disc, b: Disc) {
  require at.is_rigid()

  spec dx = at.x_of(a) - at.x_of(b)
  spec dy = at.y_of(a) - at.y_of(b)
  claim dx * dx + dy * dy == at.scale * at.scale * squared_distance(a, b)
}

proof fn keeps_area(at: Placement, a: Disc, b: Disc, c: Disc) {
  require at.is_rigid()

  spec area = (at.x_of(b) - at.x_of(a)) * (at.y_of(c) - at.y_of(a))
    - (at.y_of(b) - at.y_of(a)) * (at.x_of(c) - at.x_of(a))
  claim area == at.scale * at.scale * doubled_area(a, b, c)
}

proof fn square_is_bounded(n: Int, limit: Int) {
  require -limit <= n <= limit
  claim n * n <= limit * limit
}

proof fn square_grows(low: Int, high: Int) {
  require 0 <= low < high
  claim low * low < high * high
}

proof fn side_has_length(corner: Disc, p: Disc, q: Disc) {
  require doubled_area(corner, p, q) != 0
  claim squared_distance(p, q) > 0
}

proof fn span_is_unbeaten(at: Placement, a: Disc, b: Disc, cab: Cab, needs: Length, has: Length) {
  require at.is_rigid(), needs > has
  require is_as_long_as(a, b, needs), has_diagonal_within(cab, a, b, has)
  claim not (puts_in_cabin(at, a, cab) and puts_in_cabin(at, b, cab))

  if puts_in_cabin(at, a, cab) and puts_in_cabin(at, b, cab) {
    ends = a.radius + b.radius
    (along, across) = (cab.length - ends, cab.depth - ends)
    square_grows(has - ends, needs - ends)
    keeps_distance(at, a, b)
    square_is_bounded(at.x_of(a) - at.x_of(b), along * at.scale)
    square_is_bounded(at.y_of(a) - at.y_of(b), across * at.scale)
    mul_monotonic(along * along + across * across + 1, squared_distance(a, b), at.scale * at.scale)
  }
}

// A triangle's area is at most its chord along the door's line, times the side that the chord
// meets.
proof fn chord_bounds_area(area: Int, side_squared: Int, rise: Int, chord: Int, scale: Int) {
  require scale > 0, rise >= 0, rise * rise <= scale * scale * side_squared
  require -chord * scale * rise <= scale * scale * area <= chord * scale * rise
  claim area * area <= chord * chord * side_squared

  square_is_bounded(scale * scale * area, chord * scale * rise)
  mul_monotonic(rise * rise, scale * scale * side_squared, (chord * scale) * (chord * scale))
}

proof fn corner_is_unthreaded(
  at: Placement,
  corner: Disc,
  p: Disc,
  q: Disc,
  radius: Int,
  door: Int,
  height: Length,
) {
  require at.is_rigid(), height > door - 2 * radius, stands_above(corner, p, q, height)
  claim not threads(at, corner, p, q, radius, door)

  if threads(at, corner, p, q, radius, door) {
    (chord, area) = (door - 2 * radius, doubled_area(corner, p, q))
    rise = at.y_of(p).abs() + at.y_of(q).abs()
    crossing = at.x_of(p) * at.y_of(q).abs() + at.x_of(q) * at.y_of(p).abs()
    keeps_area(at, corner, p, q)
    keeps_distance(at, p, q)
    prove (crossing - at.x_of(corner) * rise).abs() == (at.scale * at.scale * area).abs()
    mul_monotonic(radius * at.scale, at.x_of(corner), rise)
    mul_monotonic(at.x_of(corner), (door - radius) * at.scale, rise)
    chord_bounds_area(area, squared_distance(p, q), rise, chord, at.scale)
    square_grows(chord, height)
    side_has_length(corner, p, q)
    mul_monotonic(chord * chord + 1, height * height, squared_distance(p, q))
  }
}

proof fn true_reason_is_unbeaten(at: Placement, reason: Reason, cab: Cab) {
  require reason.is_true_of(cab)
  claim not (at.is_rigid() and beats(at, reason.gauge, cab))

  if at.is_rigid() {
    match reason.gauge {
      :circle(disc) => mul_monotonic(cab.door - disc.radius + 1, disc.radius, at.scale)
      :wedge(part) => {
        (radius, height) = (thinnest(part), reason.needs - 2 * thinnest(part))
        corner_is_unthreaded(at, part.a, part.b, part.c, radius, cab.door, height)
        corner_is_unthreaded(at, part.b, part.c, part.a, radius, cab.door, height)
        corner_is_unthreaded(at, part.c, part.a, part.b, radius, cab.door, height)
      }
      :span(a, b) => span_is_unbeaten(at, a, b, cab, reason.needs, reason.has)
    }
  }
}

proof fn true_reason_is_unbeatable(reason: Reason, cab: Cab) {
  require reason.is_true_of(cab)
  claim is_unbeatable(reason.gauge, cab)

  prove every at: Placement { not (at.is_rigid() and beats(at, reason.gauge, cab)) } by {
    true_reason_is_unbeaten(at, reason, cab)
  }
}

// A definition that nothing could beat would prove nothing. This shows that each kind of gauge is
// beaten in a cab that has just enough room for it.
pub proof fn enough_room_beats_each_gauge() {
  spec a = Disc { x: 0, y: 0, radius: 50 }
  spec b = Disc { x: 400, y: 300, radius: 50 }
  spec c = Disc { x: 400, y: -300, radius: 50 }
  claim not is_unbeatable(:circle(a), Cab { door: 100, length: 500, depth: 400 })
  claim not is_unbeatable(:span(a, b), Cab { door: 100, length: 500, depth: 400 })
  claim not is_unbeatable(:wedge(Part { a, b, c }), Cab { door: 500, length: 500, depth: 400 })

  // These are the placements that do it.
  in_doorway = Placement { cos: 1, sin: 0, x: 50, y: 0, scale: 1 }
  in_corner = Placement { cos: 1, sin: 0, x: 50, y: 50, scale: 1 }
  prove in_doorway.is_rigid()
    and beats(in_doorway, :circle(a), Cab { door: 100, length: 500, depth: 400 })
  prove in_corner.is_rigid()
    and beats(in_corner, :span(a, b), Cab { door: 100, length: 500, depth: 400 })
  prove beats(in_doorway, :wedge(Part { a, b, c }), Cab { door: 500, length: 500, depth: 400 })
}
