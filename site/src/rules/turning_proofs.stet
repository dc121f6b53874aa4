// Why a clear slide is a clear turn. Along each axis, rounding moves a disc by at most 0.5 mm, and
// turning by at most 0.9 more. Over both axes, that's less than the 2 mm of clearance.
part of turning

// The dot product of two poses' (cos, sin) lies between these, if the turn is small.
const least_dot = (unit - 1) * (unit - 1) - most_turn * most_turn / 2
const most_dot = (unit + 1) * (unit + 1)

spec fn dot(from: Pose, to: Pose) -> Int { from.cos * to.cos + from.sin * to.sin }

proof fn small_turn_bounds_dot(from: Pose, to: Pose) {
  require is_small_turn(from, to)
  claim least_dot <= dot(from, to) <= most_dot

  (cos, sin) = (to.cos - from.cos, to.sin - from.sin)
  product_grows(cos.abs() + sin.abs(), cos.abs() + sin.abs(), most_turn, most_turn)
}

// This is the step that fails if `most_turn` is too large.
pub proof fn blend_is_life_size(from: Pose, to: Pose, probe: Probe) {
  require is_small_turn(from, to), probe.is_valid()
  claim is_life_size(between(from, to, probe, Stretch { times: 1, over: 1 }))

  (u, v) = (probe.before, probe.after)
  (cos, sin) = (u * from.cos + v * to.cos, u * from.sin + v * to.sin)
  small_turn_bounds_dot(from, to)
  prove cos * cos + sin * sin
    == u * u * dot(from, from) + 2 * u * v * dot(from, to) + v * v * dot(to, to)
  blend_is_bounded(u, v, dot(from, from), dot(from, to), dot(to, to))
}

proof fn blend_is_bounded(u: Int, v: Int, first: Int, cross: Int, second: Int) {
  require u >= 0, v >= 0, least_dot <= cross <= most_dot
  require (unit - 1) * (unit - 1) <= first <= most_dot,
    (unit - 1) * (unit - 1) <= second <= most_dot

  spec size = u * u * first + 2 * u * v * cross + v * v * second
  claim (unit - 2) * (unit - 2) * (u + v) * (u + v) <= size <= most_dot * (u + v) * (u + v)
}

spec fn is_slight(stretch: Stretch) -> Bool {
  stretch.over > 0
    and 4999 * stretch.times <= 5001 * stretch.over
    and 4999 * stretch.over <= 5001 * stretch.times
}

// What's life size both before and after a stretch can't have been stretched by much.
proof fn stretch_is_slight(plain: Placement, at: Placement, stretch: Stretch) {
  require plain.scale > 0,
    stretch.times > 0,
    stretch.over > 0,
    is_life_size(plain),
    is_life_size(at)
  require at.cos == stretch.times * plain.cos,
    at.sin == stretch.times * plain.sin,
    at.scale == stretch.over * plain.scale
  claim is_slight(stretch)

  (times, over, scale) = (stretch.times, stretch.over, plain.scale)
  size = plain.cos * plain.cos + plain.sin * plain.sin
  prove at.cos * at.cos + at.sin * at.sin == size * times * times
  prove at.scale * at.scale == scale * scale * over * over
  mul_monotonic(4999 * 4999 * scale * scale, 5000 * 5000 * size, times * times)
  prove 4999 * 4999 * over * over <= 5001 * 5001 * times * times
}

// The exact spot is within 1.4 mm of the checked one along each axis, and thinner by the clearance.
spec fn is_near(exact: Spot, checked: Spot) -> Bool {
  exact.scale == checked.scale
    and exact.radius >= 0
    and exact.radius + clearance * exact.scale == checked.radius
    and -14 * exact.scale <= 10 * (exact.x - checked.x) <= 14 * exact.scale
    and -14 * exact.scale <= 10 * (exact.y - checked.y) <= 14 * exact.scale
}

proof fn mix_is_near(p: Spot, p_checked: Spot, u: Int, q: Spot, q_checked: Spot, v: Int) {
  require is_near(p, p_checked), is_near(q, q_checked), u >= 0, v >= 0
  claim is_near(mix(p, u, q, v), mix(p_checked, u, q_checked, v))
}

// One coordinate of a disc is at `origin + offset / unit`, and is rounded to `placed`. This is the
// step that fails if `most_reach` is too large.
proof fn axis_is_near(origin: Int, offset: Int, placed: Int, stretch: Stretch) {
  require is_slight(stretch), offset.abs() <= most_reach * unit
  require 2 * ((placed - origin) * unit - offset).abs() <= unit

  spec error = stretch.times * offset + stretch.over * unit * (origin - placed)
  claim 10 * error.abs() <= 14 * stretch.over * unit

  product_is_bounded(
    4999 * (stretch.times - stretch.over),
    offset,
    2 * stretch.over,
    most_reach * unit,
  )
}

spec fn stretched(pose: Pose, disc: Disc, stretch: Stretch) -> Spot {
  Spot {
    x: stretch.times * (pose.cos * disc.x - pose.sin * disc.y) + stretch.over * unit * pose.x,
    y: stretch.times * (pose.sin * disc.x + pose.cos * disc.y) + stretch.over * unit * pose.y,
    radius: disc.radius * stretch.over * unit,
    scale: stretch.over * unit,
  }
}

spec fn rescaled(p: Spot, by: Int) -> Spot {
  Spot { x: p.x * by, y: p.y * by, radius: p.radius * by, scale: p.scale * by }
}

proof fn pose_is_near(pose: Pose, disc: Disc, placed: Disc, stretch: Stretch) {
  require is_slight(stretch),
    disc.x.abs() + disc.y.abs() <= most_reach,
    pose.rounds_to(disc, placed)
  claim is_near(stretched(pose, disc, stretch), rescaled(spot(placed), stretch.over * unit))

  axis_is_near(pose.x, pose.cos * disc.x - pose.sin * disc.y, placed.x, stretch)
  axis_is_near(pose.y, pose.sin * disc.x + pose.cos * disc.y, placed.y, stretch)
}

// Where the check has a disc at the probe's instant, over a scale that's `by` times finer.
spec fn slid(start: Disc, end: Disc, probe: Probe, by: Int) -> Spot {
  mix(rescaled(spot(start), by), probe.before, rescaled(spot(end), by), probe.after)
}

proof fn disc_is_near(
  from: Pose,
  to: Pose,
  disc: Disc,
  start: Disc,
  end: Disc,
  probe: Probe,
  stretch: Stretch,
) {
  require is_slight(stretch), probe.is_valid(), disc.x.abs() + disc.y.abs() <= most_reach
  require from.rounds_to(disc, start), to.rounds_to(disc, end)

  spec exact = exact_spot(between(from, to, probe, stretch), disc)
  claim is_near(exact, slid(start, end, probe, stretch.over * unit))

  by = stretch.over * unit
  (first, second) = (stretched(from, disc, stretch), stretched(to, disc, stretch))
  pose_is_near(from, disc, start, stretch)

  // It's near at the other pose too, and so all the way between.
  pose_is_near(to, disc, end, stretch)
  mix_is_near(
    first,
    rescaled(spot(start), by),
    probe.before,
    second,
    rescaled(spot(end), by),
    probe.after,
  )
  turn_is_a_mix(from, to, disc, probe, stretch)
}

spec fn is_same(p: Spot, q: Spot) -> Bool {
  p.x == q.x and p.y == q.y and p.radius == q.radius and p.scale == q.scale
}

proof fn turn_is_a_mix(from: Pose, to: Pose, disc: Disc, probe: Probe, stretch: Stretch) {
  claim is_same(
    exact_spot(between(from, to, probe, stretch), disc),
    mix(stretched(from, disc, stretch), probe.before, stretched(to, disc, stretch), probe.after),
  )
}

// This is the triangle inequality. It's the step that fails if the clearance is too small.
proof fn stays_within(x: Int, y: Int, radius: Int, dx: Int, dy: Int, scale: Int) {
  require radius >= 0, x * x + y * y <= radius * radius
  require -14 * scale <= 10 * dx <= 14 * scale, -14 * scale <= 10 * dy <= 14 * scale

  spec gap = clearance * scale
  claim (x + dx) * (x + dx) + (y + dy) * (y + dy) <= (radius + gap) * (radius + gap)

  (along, aside) = (x * dx + y * dy, x * dy - y * dx)

  // 1.4 along each axis is less than 2 in all.
  prove dx * dx + dy * dy <= gap * gap

  // The shadow and what's left aside are the legs of a right triangle.
  prove along * along + aside * aside == (dx * dx + dy * dy) * (x * x + y * y)
  product_grows(x * x + y * y, dx * dx + dy * dy, radius * radius, gap * gap)
  prove aside * aside >= 0
  root_grows(along, radius * gap)
}

proof fn near_spot_touches(exact: Spot, checked: Spot, wall: Wall, x: Int, y: Int) {
  require is_near(exact, checked), touches(exact, wall, x, y)
  claim touches(checked, wall, x, y)

  (dx, dy) = (checked.x - exact.x, checked.y - exact.y)
  stays_within(exact.x - x, exact.y - y, exact.radius, dx, dy, exact.scale)
}

spec fn slid_in(start: Part, end: Part, probe: Probe, by: Int) -> Spot {
  (a, b) = (slid(start.a, end.a, probe, by), slid(start.b, end.b, probe, by))
  mix(mix(a, probe.a, b, probe.b), 1, slid(start.c, end.c, probe, by), probe.c)
}

// It makes no difference whether the discs or the instants are mixed first.
proof fn mixes_commute(start: Part, end: Part, probe: Probe, by: Int) {
  claim is_same(
    slid_in(start, end, probe, by),
    mix(spot_in(start, probe), probe.before * by, spot_in(end, probe), probe.after * by),
  )
}

proof fn slid_spot_is_clear(start: Part, end: Part, wall: Wall, probe: Probe, by: Int) {
  require never_meets(start, end, wall), probe.is_valid(), by > 0
  claim not touches(slid_in(start, end, probe, by), wall, probe.x, probe.y)

  finer = Probe { ..probe, before: probe.before * by, after: probe.after * by }
  prove not finds_contact(finer, start, end, wall)
  mixes_commute(start, end, probe, by)
}

proof fn probe_grazes_nothing(
  probe: Probe,
  stretch: Stretch,
  part: Part,
  from: Pose,
  to: Pose,
  start: Part,
  end: Part,
  wall: Wall,
) {
  require is_small_turn(from, to), is_compact(part), never_meets(start, end, wall)
  require from.rounds_part_to(part, start), to.rounds_part_to(part, end)
  claim not grazes(probe, stretch, part, from, to, wall)

  if grazes(probe, stretch, part, from, to, wall) {
    (at, by) = (between(from, to, probe, stretch), stretch.over * unit)
    blend_is_life_size(from, to, probe)
    stretch_is_slight(between(from, to, probe, Stretch { times: 1, over: 1 }), at, stretch)

    // Each disc is near where the check has it, and so is any mix of them.
    (a, b, c) = (exact_spot(at, part.a), exact_spot(at, part.b), exact_spot(at, part.c))
    (slid_a, slid_b) = (slid(start.a, end.a, probe, by), slid(start.b, end.b, probe, by))
    disc_is_near(from, to, part.a, start.a, end.a, probe, stretch)
    disc_is_near(from, to, part.b, start.b, end.b, probe, stretch)
    disc_is_near(from, to, part.c, start.c, end.c, probe, stretch)
    mix_is_near(a, slid_a, probe.a, b, slid_b, probe.b)
    mix_is_near(
      mix(a, probe.a, b, probe.b),
      mix(slid_a, probe.a, slid_b, probe.b),
      1,
      c,
      slid(start.c, end.c, probe, by),
      probe.c,
    )

    // So the check would have found a contact too.
    near_spot_touches(
      exact_spot_in(at, part, probe),
      slid_in(start, end, probe, by),
      wall,
      probe.x,
      probe.y,
    )
    slid_spot_is_clear(start, end, wall, probe, by)
  }
}

// A definition that nothing could break would prove nothing. This shows that `turns_past` does
// catch a ball that swings out to x = 1000, though a straight slide would keep it at x = 800.
pub proof fn a_swing_is_caught() {
  spec ball = Disc { x: 1000, y: 0, radius: 10 }
  spec part = Part { a: ball, b: ball, c: ball }
  spec from = Pose { x: 0, y: 0, cos: 8000, sin: -6000 }
  spec to = Pose { x: 0, y: 0, cos: 8000, sin: 6000 }
  spec wall = Wall { min_x: 1010, max_x: 2000, min_y: -1000, max_y: 1000 }
  claim not turns_past(part, from, to, wall)

  // It just touches the wall halfway round, where the blend is four fifths of life size.
  halfway = Probe { a: 1, b: 0, c: 0, before: 1, after: 1, x: 1010 * 8 * unit, y: 0 }
  prove grazes(halfway, Stretch { times: 5, over: 4 }, part, from, to, wall)
}

pub proof fn turns_past_less_wall(part: Part, from: Pose, to: Pose, wall: Wall, less: Wall) {
  require turns_past(part, from, to, wall), less.is_within(wall)
  claim turns_past(part, from, to, less)

  prove every probe: Probe {
    every stretch: Stretch { not grazes(probe, stretch, part, from, to, less) }
  } by {
    moving = exact_spot_in(between(from, to, probe, stretch), part, probe)
    if grazes(probe, stretch, part, from, to, less) {
      touches_more_wall(moving, wall, less, probe.x, probe.y)
    }
  }
}
