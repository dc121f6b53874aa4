// A circle's center never gets over the door's line, and nor do two corners of a triangle. Two ends
// can't both be in the cabin. Each time, the clearance makes up for what's lost by rounding.
part of jamming

// One part's share of a clear step. `start` and `end` are where the two poses put it.
spec data Move { part: Part, from: Pose, to: Pose, start: Part, end: Part }

spec fn Move.is_clear(self, cab: Cab) -> Bool {
  is_small_turn(@from, @to)
    and @from.rounds_part_to(@part, @start)
    and @to.rounds_part_to(@part, @end)
    and every wall in cab.walls() { never_meets(@start, @end, wall) }
}

spec fn Move.spot(self, probe: Probe) -> Spot {
  mix(spot_in(@start, probe), probe.before, spot_in(@end, probe), probe.after)
}

spec fn move_of(part: Part, from: Pose, to: Pose) -> Move {
  Move { part, from, to, start: from.rounded_part(part), end: to.rounded_part(part) }
}

spec fn rotated(part: Part) -> Part { Part { a: part.b, b: part.c, c: part.a } }

// Relabels the corners, so that what's shown of corner `a` holds of the others too.
spec fn Move.next(self) -> Move {
  Move { ..self, part: rotated(@part), start: rotated(@start), end: rotated(@end) }
}

proof fn next_is_clear(move: Move, cab: Cab) {
  require move.is_clear(cab)
  claim move.next().is_clear(cab)

  prove every wall in cab.walls() { never_meets(rotated(move.start), rotated(move.end), wall) } by {
    rotated_never_meets(move.start, move.end, wall)
  }
}

proof fn rotated_never_meets(start: Part, end: Part, wall: Wall) {
  require never_meets(start, end, wall)
  claim never_meets(rotated(start), rotated(end), wall)

  prove every probe: Probe { not finds_contact(probe, rotated(start), rotated(end), wall) } by {
    same = Probe { ..probe, a: probe.c, b: probe.a, c: probe.b }
    prove spot_in(rotated(start), probe) == spot_in(start, same)
    prove spot_in(rotated(end), probe) == spot_in(end, same)
  }
}

spec fn is_in_world(p: Spot) -> Bool {
  p.scale >= 0 and p.radius >= 0 and -20_000 * p.scale <= p.x <= 20_000 * p.scale
}

proof fn mix_is_in_world(p: Spot, u: Int, q: Spot, v: Int) {
  require is_in_world(p), is_in_world(q), u >= 0, v >= 0
  claim is_in_world(mix(p, u, q, v))
}

proof fn part_is_in_world(part: Part, probe: Probe) {
  require probe.is_valid()
  claim is_in_world(spot_in(part, probe))
}

// Whatever is centered on the door's line is between the two posts.
proof fn is_in_doorway(move: Move, cab: Cab, probe: Probe) {
  spec p = move.spot(probe)

  require move.is_clear(cab), probe.is_valid(), p.y == 0

  claim p.radius < p.x < cab.door * p.scale - p.radius

  part_is_in_world(move.start, probe)

  // The walls go on as far as a case can, so it can't get round the end of one.
  part_is_in_world(move.end, probe)
  mix_is_in_world(spot_in(move.start, probe), probe.before, spot_in(move.end, probe), probe.after)
  (front, back) = (
    Probe { ..probe, x: min(p.x, 0), y: 0 },
    Probe { ..probe, x: max(p.x, cab.door * p.scale), y: 0 },
  )
  prove not finds_contact(front, move.start, move.end, cab.walls()[0])
  prove not finds_contact(back, move.start, move.end, cab.walls()[1])
  mul_monotonic(cab.door, 20_000, p.scale)
  prove (p.x - front.x) * (p.x - front.x) > p.radius * p.radius
  prove (p.x - back.x) * (p.x - back.x) > p.radius * p.radius
}

// Corner `a`, at the instant when it crosses the door's line.
spec fn Move.crossing(self) -> Probe {
  Probe { a: 1, b: 0, c: 0, before: @end.a.y.abs(), after: @start.a.y.abs(), x: 0, y: 0 }
}

spec fn Move.crosses(self) -> Bool { (@start.a.y < 0) != (@end.a.y < 0) }

proof fn circle_cannot_cross(move: Move, cab: Cab) {
  require move.is_clear(cab)
  claim if 2 * move.part.a.radius > cab.door { not move.crosses() }

  if move.crosses() {
    probe = move.crossing()
    is_in_doorway(move, cab, probe)
    if 2 * move.part.a.radius > cab.door {
      mul_monotonic(cab.door, 2 * move.part.a.radius, probe.before + probe.after)
    }
  }
}

proof fn circle_stays_out(disc: Disc, shape: Shape, cab: Cab, poses: [Pose], at: Int) {
  require is_way_in(shape, cab, poses), 0 <= at < poses.size, 2 * disc.radius > cab.door
  claim every part in shape.parts {
    if disc == part.a or disc == part.b or disc == part.c { poses[at].rounded(disc).y < 0 }
  }

  if at > 0 {
    circle_stays_out(disc, shape, cab, poses, at - 1)
    prove every part in shape.parts {
      if disc == part.a or disc == part.b or disc == part.c { poses[at].rounded(disc).y < 0 }
    } by {
      move = move_of(part, poses[at - 1], poses[at])
      next_is_clear(move, cab)

      // The circle may be any of the part's three discs.
      next_is_clear(move.next(), cab)
      circle_cannot_cross(move, cab)
      circle_cannot_cross(move.next(), cab)
      circle_cannot_cross(move.next().next(), cab)
    }
  }
}

// The case at the probe's instant, with nothing rounded.
spec fn Move.exact(self, probe: Probe) -> Placement {
  between(@from, @to, probe, Stretch { times: 1, over: 1 })
}

// Whether (x, y), over `at.scale / unit`, is the disc's center to the nearest millimeter.
spec fn is_close(at: Placement, disc: Disc, x: Int, y: Int) -> Bool {
  2 * (unit * x - at.x_of(disc)).abs() <= at.scale
    and 2 * (unit * y - at.y_of(disc)).abs() <= at.scale
}

proof fn slide_is_close(from: Pose, to: Pose, disc: Disc, start: Disc, end: Disc, probe: Probe) {
  require from.rounds_to(disc, start), to.rounds_to(disc, end), probe.is_valid()

  spec at = between(from, to, probe, Stretch { times: 1, over: 1 })
  spec u = probe.before
  spec v = probe.after
  claim is_close(at, disc, u * start.x + v * end.x, u * start.y + v * end.y)

  product_is_bounded(
    u,
    2 * ((start.x - from.x) * unit - (from.cos * disc.x - from.sin * disc.y)),
    u,
    unit,
  )
  product_is_bounded(
    u,
    2 * ((start.y - from.y) * unit - (from.sin * disc.x + from.cos * disc.y)),
    u,
    unit,
  )
  product_is_bounded(v, 2 * ((end.x - to.x) * unit - (to.cos * disc.x - to.sin * disc.y)), v, unit)
  product_is_bounded(v, 2 * ((end.y - to.y) * unit - (to.sin * disc.x + to.cos * disc.y)), v, unit)
}

// The line between two discs is out by at most twice what each of them is.
proof fn line_is_close(
  at: Placement,
  a: Disc,
  a_x: Int,
  a_y: Int,
  b: Disc,
  b_x: Int,
  b_y: Int,
  weight: Int,
) {
  require is_close(at, a, a_x, a_y), is_close(at, b, b_x, b_y), weight >= 0

  spec dx = weight * (b.x - a.x)
  spec dy = weight * (b.y - a.y)
  claim -weight * at.scale
    <= unit * weight * (b_x - a_x) - (at.cos * dx - at.sin * dy)
    <= weight * at.scale
  claim -weight * at.scale
    <= unit * weight * (b_y - a_y) - (at.sin * dx + at.cos * dy)
    <= weight * at.scale
}

// A line across the case, (dx, dy) over `weight`, loses at most 2 mm by being nearly life size.
proof fn keeps_length(at: Placement, dx: Int, dy: Int, weight: Int, length: Int) {
  require is_life_size(at), 2 <= length <= 10_000
  require length * length * weight * weight <= dx * dx + dy * dy

  spec x = at.cos * dx - at.sin * dy
  spec y = at.sin * dx + at.cos * dy
  claim (length - 2) * (length - 2) * (weight * at.scale) * (weight * at.scale) <= x * x + y * y

  size = at.cos * at.cos + at.sin * at.sin
  product_grows(
    4999 * 4999 * at.scale * at.scale,
    length * length * weight * weight,
    5000 * 5000 * size,
    dx * dx + dy * dy,
  )
}

// No point of the far side is nearer to a corner than the triangle's height.
proof fn side_is_far(part: Part, height: Int, b: Int, c: Int) {
  require rises(part.a, part.b, part.c, height)

  spec dx = b * (part.b.x - part.a.x) + c * (part.c.x - part.a.x)
  spec dy = b * (part.b.y - part.a.y) + c * (part.c.y - part.a.y)
  claim height * height * (b + c) * (b + c) <= dx * dx + dy * dy

  (x, y) = (part.c.x - part.b.x, part.c.y - part.b.y)
  area =
    (part.b.x - part.a.x) * (part.c.y - part.a.y) - (part.b.y - part.a.y) * (part.c.x - part.a.x)
  prove x * x + y * y > 0
  shadow_is_short(dx, dy, x, y, b + c, area, height)
}

proof fn shadow_is_short(dx: Int, dy: Int, x: Int, y: Int, weight: Int, area: Int, height: Int) {
  require dx * y - dy * x == weight * area,
    x * x + y * y > 0,
    area * area >= height * height * (x * x + y * y)
  claim height * height * weight * weight <= dx * dx + dy * dy

  (along, aside) = (dx * x + dy * y, dx * y - dy * x)

  // The shadow and what's left aside are the legs of a right triangle.
  prove along * along + aside * aside == (dx * dx + dy * dy) * (x * x + y * y)
  prove aside * aside == weight * weight * area * area
  prove along * along >= 0
  mul_monotonic(height * height * (x * x + y * y), area * area, weight * weight)
}

// A point of the far side, at the instant of `corner`.
spec fn on_side(corner: Probe, b: Int, c: Int) -> Probe { Probe { ..corner, a: 0, b, c } }

proof fn side_is_a_mix(move: Move, corner: Probe, b: Int, c: Int) {
  spec foot = move.spot(on_side(corner, b, c))
  spec u = corner.before
  spec v = corner.after
  claim foot.x
    == b * (u * move.start.b.x + v * move.end.b.x) + c * (u * move.start.c.x + v * move.end.c.x)
  claim foot.y
    == b * (u * move.start.b.y + v * move.end.b.y) + c * (u * move.start.c.y + v * move.end.c.y)
}

// The line from the corner to a point of the far side is checked within 1 mm of where it is.
proof fn chord_is_close(move: Move, cab: Cab, corner: Probe, b: Int, c: Int) {
  require move.is_clear(cab),
    corner.is_valid(),
    corner.a == 1,
    corner.b == 0,
    corner.c == 0,
    b >= 0,
    c >= 0

  spec at = move.exact(corner)
  spec tip = move.spot(corner)
  spec foot = move.spot(on_side(corner, b, c))
  spec dx = b * (move.part.b.x - move.part.a.x) + c * (move.part.c.x - move.part.a.x)
  spec dy = b * (move.part.b.y - move.part.a.y) + c * (move.part.c.y - move.part.a.y)
  claim (unit * (foot.x - (b + c) * tip.x) - (at.cos * dx - at.sin * dy)).abs()
    <= (b + c) * at.scale
  claim (unit * (foot.y - (b + c) * tip.y) - (at.sin * dx + at.cos * dy)).abs()
    <= (b + c) * at.scale

  (part, start, end, u, v) = (move.part, move.start, move.end, corner.before, corner.after)
  slide_is_close(move.from, move.to, part.a, start.a, end.a, corner)
  slide_is_close(move.from, move.to, part.b, start.b, end.b, corner)
  slide_is_close(move.from, move.to, part.c, start.c, end.c, corner)
  prove tip.x == u * start.a.x + v * end.a.x and tip.y == u * start.a.y + v * end.a.y
  line_is_close(
    at,
    part.a,
    tip.x,
    tip.y,
    part.b,
    u * start.b.x + v * end.b.x,
    u * start.b.y + v * end.b.y,
    b,
  )
  line_is_close(
    at,
    part.a,
    tip.x,
    tip.y,
    part.c,
    u * start.c.x + v * end.c.x,
    u * start.c.y + v * end.c.y,
    c,
  )
  side_is_a_mix(move, corner, b, c)
}

// The corner and a point of the far side have only the doorway to share, less padding and
// clearance.
proof fn chord_is_short(move: Move, cab: Cab, corner: Probe, b: Int, c: Int) {
  spec tip = move.spot(corner)
  spec foot = move.spot(on_side(corner, b, c))

  require move.is_clear(cab),
    corner.is_valid(),
    corner.a == 1,
    corner.b == 0,
    corner.c == 0,
    b >= 0,
    c >= 0,
    b + c > 0
  require tip.y == 0, foot.y == 0

  spec room = cab.door - 2 * (padding(move.part) + clearance)
  claim room > 0
    and (foot.x - (b + c) * tip.x).abs() <= room * (b + c) * (corner.before + corner.after)

  (least, time) = (padding(move.part) + clearance, corner.before + corner.after)
  is_in_doorway(move, cab, corner)
  is_in_doorway(move, cab, on_side(corner, b, c))
  prove tip.scale == time and foot.scale == (b + c) * time
  prove tip.radius == (move.part.a.radius + clearance) * time
  prove foot.radius
    == (move.part.b.radius + clearance) * b * time + (move.part.c.radius + clearance) * c * time
  mul_monotonic(least, move.part.a.radius + clearance, time)
  mul_monotonic(least, move.part.b.radius + clearance, b * time)
  mul_monotonic(least, move.part.c.radius + clearance, c * time)
  mul_monotonic(least * time, tip.x, b + c)
  mul_monotonic(tip.x, (cab.door - least) * time, b + c)
}

proof fn is_shorter(x: Int, y: Int, step: Int, most_x: Int, most_y: Int, length: Int) {
  require step > 0, x.abs() <= most_x * step, y.abs() <= most_y * step
  require most_x * most_x + most_y * most_y < length * length
  claim x * x + y * y < length * length * step * step

  product_is_bounded(x, x, most_x * step, most_x * step)
  product_is_bounded(y, y, most_y * step, most_y * step)
}

spec fn is_too_wide(part: Part, height: Int, cab: Cab) -> Bool {
  cab.door - 2 * padding(part) < height <= 10_000 and rises(part.a, part.b, part.c, height)
}

proof fn chord_misses_the_line(move: Move, cab: Cab, height: Int, corner: Probe, b: Int, c: Int) {
  require move.is_clear(cab), is_too_wide(move.part, height, cab)
  require corner.is_valid(), corner.a == 1, corner.b == 0, corner.c == 0, b >= 0, c >= 0, b + c > 0
  claim move.spot(corner).y != 0 or move.spot(on_side(corner, b, c)).y != 0

  if move.spot(corner).y == 0 and move.spot(on_side(corner, b, c)).y == 0 {
    (at, part) = (move.exact(corner), move.part)
    room = cab.door - 2 * (padding(part) + clearance)
    dx = b * (part.b.x - part.a.x) + c * (part.c.x - part.a.x)
    dy = b * (part.b.y - part.a.y) + c * (part.c.y - part.a.y)
    chord_is_short(move, cab, corner, b, c)
    chord_is_close(move, cab, corner, b, c)
    blend_is_life_size(move.from, move.to, corner)
    side_is_far(part, height, b, c)
    keeps_length(at, dx, dy, b + c, height)
    prove (b + c) * at.scale == unit * (b + c) * (corner.before + corner.after)
    product_grows(room + 2, room + 2, height - 2, height - 2)
    is_shorter(
      at.cos * dx - at.sin * dy,
      at.sin * dx + at.cos * dy,
      (b + c) * at.scale,
      room + 1,
      1,
      height - 2,
    )
  }
}

// Where one corner is, in y, as another crosses the door's line.
spec fn level(start: Int, end: Int, other_start: Int, other_end: Int) -> Int {
  end.abs() * other_start + start.abs() * other_end
}

spec fn crosses_alone(a: Int, a_end: Int, b: Int, b_end: Int, c: Int, c_end: Int) -> Bool {
  (p, q) = (level(a, a_end, b, b_end), level(a, a_end, c, c_end))
  (a < 0) == (a_end < 0) or (p > 0 and q > 0) or (p < 0 and q < 0)
}

// A corner can only cross while the other two are on the same side.
proof fn corner_crosses_alone(move: Move, cab: Cab, height: Int) {
  require move.is_clear(cab), is_too_wide(move.part, height, cab)
  claim crosses_alone(
    move.start.a.y, move.end.a.y, move.start.b.y, move.end.b.y, move.start.c.y, move.end.c.y,
  )

  p = level(move.start.a.y, move.end.a.y, move.start.b.y, move.end.b.y)
  q = level(move.start.a.y, move.end.a.y, move.start.c.y, move.end.c.y)
  if move.crosses() and not (p > 0 and q > 0) and not (p < 0 and q < 0) {
    (b, c) = (if p == 0 { 1 } else { q.abs() }, p.abs())
    prove move.spot(move.crossing()).y == 0
    side_is_a_mix(move, move.crossing(), b, c)
    prove b * p + c * q == 0
    chord_misses_the_line(move, cab, height, move.crossing(), b, c)
  }
}

spec fn is_mostly_out(a: Int, b: Int, c: Int) -> Bool {
  (a < 0 and b < 0) or (b < 0 and c < 0) or (c < 0 and a < 0)
}

proof fn middle_stays_out(a: Int, a_end: Int, b: Int, b_end: Int, c: Int, c_end: Int) {
  require crosses_alone(a, a_end, b, b_end, c, c_end)
  require crosses_alone(b, b_end, c, c_end, a, a_end)
  require crosses_alone(c, c_end, a, a_end, b, b_end)
  claim if is_mostly_out(a, b, c) { is_mostly_out(a_end, b_end, c_end) }
}

spec fn is_wedge_out(placed: Part) -> Bool { is_mostly_out(placed.a.y, placed.b.y, placed.c.y) }

proof fn wedge_cannot_cross(move: Move, cab: Cab, height: Int) {
  require move.is_clear(cab), is_too_wide(move.part, height, cab)
  require is_too_wide(rotated(move.part), height, cab),
    is_too_wide(rotated(rotated(move.part)), height, cab)
  claim if is_wedge_out(move.start) { is_wedge_out(move.end) }

  next_is_clear(move, cab)

  // Each corner has its turn as `a`.
  next_is_clear(move.next(), cab)

  // None of them can cross while it's the middle one.
  corner_crosses_alone(move, cab, height)
  corner_crosses_alone(move.next(), cab, height)
  corner_crosses_alone(move.next().next(), cab, height)
  middle_stays_out(
    move.start.a.y, move.end.a.y, move.start.b.y, move.end.b.y, move.start.c.y, move.end.c.y,
  )
}

proof fn wedge_stays_out(part: Part, height: Int, shape: Shape, cab: Cab, poses: [Pose], at: Int) {
  require is_way_in(shape, cab, poses), 0 <= at < poses.size, shape.parts.has(part)
  require is_too_wide(part, height, cab),
    is_too_wide(rotated(part), height, cab),
    is_too_wide(rotated(rotated(part)), height, cab)
  claim is_wedge_out(poses[at].rounded_part(part))

  if at > 0 {
    wedge_stays_out(part, height, shape, cab, poses, at - 1)
    wedge_cannot_cross(move_of(part, poses[at - 1], poses[at]), cab, height)
  }
}

// A disc that ends in the cabin is clear of the front wall and the far one.
spec fn ends_clear(end: Disc, cab: Cab) -> Bool {
  end.radius + clearance < end.x <= cab.length - end.radius
    and end.radius <= end.y < cab.depth - end.radius - clearance
}

proof fn corner_ends_clear(move: Move, cab: Cab) {
  spec end = move.end.a

  require move.is_clear(cab)
  require end.radius <= end.x <= cab.length - end.radius,
    end.radius <= end.y <= cab.depth - end.radius

  claim ends_clear(end, cab)

  last = Probe { a: 1, b: 0, c: 0, before: 0, after: 1, x: 0, y: 0 }
  prove never_meets(move.start, move.end, cab.walls()[0])
    and never_meets(move.start, move.end, cab.walls()[3])
  prove not finds_contact(Probe { ..last, y: end.y }, move.start, move.end, cab.walls()[0])
  prove not finds_contact(
    Probe { ..last, x: end.x, y: cab.depth },
    move.start,
    move.end,
    cab.walls()[3],
  )
  root_grows(end.radius + clearance, end.x)
  root_grows(end.radius + clearance, cab.depth - end.y)
}

proof fn case_ends_clear(disc: Disc, shape: Shape, cab: Cab, poses: [Pose]) {
  spec last = poses[poses.size - 1]

  require is_way_in(shape, cab, poses)

  claim every part in shape.parts {
    if disc == part.a or disc == part.b or disc == part.c {
      ends_clear(last.rounded(disc), cab) and last.rounds_to(disc, last.rounded(disc))
    }
  } by {
    prove is_clear_step(shape, cab, poses[poses.size - 2], last)
    move = move_of(part, poses[poses.size - 2], last)
    next_is_clear(move, cab)
    next_is_clear(move.next(), cab)
    corner_ends_clear(move, cab)
    corner_ends_clear(move.next(), cab)
    corner_ends_clear(move.next().next(), cab)
  }
}

proof fn diagonal_shrinks(along: Int, across: Int, diagonal: Int, length: Int) {
  require along >= 3,
    across >= 3,
    0 <= diagonal < length,
    along * along + across * across <= diagonal * diagonal
  claim length >= 2
    and (along - 2) * (along - 2) + (across - 2) * (across - 2) < (length - 2) * (length - 2)

  product_grows(diagonal - 1, diagonal - 1, length - 2, length - 2)
}

proof fn span_cannot_end(
  a: Disc,
  b: Disc,
  a_end: Disc,
  b_end: Disc,
  pose: Pose,
  cab: Cab,
  needs: Length,
  has: Length,
) {
  require needs > has, has_true_figures(Reason { gauge: :span(a, b), needs, has }, cab)
  require pose.rounds_to(a, a_end), pose.rounds_to(b, b_end)
  claim not (ends_clear(a_end, cab) and ends_clear(b_end, cab))

  if ends_clear(a_end, cab) and ends_clear(b_end, cab) {
    (ends, dx, dy) = (a.radius + b.radius, a.x - b.x, a.y - b.y)
    (along, across) = (cab.length - ends, cab.depth - ends)
    diagonal_shrinks(along, across, has - ends, needs - ends)
    keeps_length(
      Placement { cos: pose.cos, sin: pose.sin, x: 0, y: 0, scale: unit },
      dx,
      dy,
      1,
      needs - ends,
    )
    is_shorter(
      pose.cos * dx - pose.sin * dy,
      pose.sin * dx + pose.cos * dy,
      unit,
      along - 2,
      across - 2,
      needs - ends - 2,
    )
  }
}

proof fn is_no_way(reason: Reason, shape: Shape, cab: Cab, poses: [Pose]) {
  require is_sound(reason, shape, cab)
  claim not is_way_in(shape, cab, poses)

  if is_way_in(shape, cab, poses) {
    last = poses.size - 1
    match reason.gauge {
      :circle(disc) => circle_stays_out(disc, shape, cab, poses, last)
      :wedge(part) =>
        wedge_stays_out(part, reason.needs - 2 * padding(part), shape, cab, poses, last)
      :span(a, b) => {
        case_ends_clear(a, shape, cab, poses)
        case_ends_clear(b, shape, cab, poses)
        (a_end, b_end) = (poses[last].rounded(a), poses[last].rounded(b))
        span_cannot_end(a, b, a_end, b_end, poses[last], cab, reason.needs, reason.has)
      }
    }
  }
}
