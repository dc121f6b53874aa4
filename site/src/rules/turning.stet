// The check slides each disc in a straight line between two rounded places, but a real case turns,
// and its ends swing out along arcs. The clearance covers the difference, so long as the turn is
// small and the case is compact. The proof ties those three limits together.
import ../geometry/shape { Disc, Part, Pose, unit }
import ./arithmetic { product_is_bounded, root_grows }
import ./cab { Wall }
import ./clearance {
  Probe, Spot, clearance, finds_contact, mix, never_meets, spot, spot_in, touches,
  touches_more_wall,
}
import ./placement { Placement }

part turning_proofs

// The most that a case may turn between two poses is about one degree.
const most_turn = unit / 50

// The most that a disc's x and y may add up to, in the case's own frame.
const most_reach = 2000

pub fn is_small_turn(from: Pose, to: Pose) -> Bool {
  (to.cos - from.cos).abs() + (to.sin - from.sin).abs() <= most_turn
}

pub fn is_compact(part: Part) -> Bool {
  part.discs().all(disc => disc.x.abs() + disc.y.abs() <= most_reach)
}

// A blend of two poses has an angle between theirs, but is a little too small. This fraction
// stretches it back to size.
pub spec data Stretch { times: Int, over: Int }

// The case at the probe's instant, as its origin goes straight and it turns the short way round.
pub spec fn between(from: Pose, to: Pose, probe: Probe, stretch: Stretch) -> Placement {
  Placement {
    cos: stretch.times * (probe.before * from.cos + probe.after * to.cos),
    sin: stretch.times * (probe.before * from.sin + probe.after * to.sin),
    x: stretch.over * unit * (probe.before * from.x + probe.after * to.x),
    y: stretch.over * unit * (probe.before * from.y + probe.after * to.y),
    scale: stretch.over * unit * (probe.before + probe.after),
  }
}

// The stretch that's exactly right is seldom a fraction, so this takes in all that are within one
// part in 5,000 of it.
pub spec fn is_life_size(at: Placement) -> Bool {
  4999 * 4999 * at.scale * at.scale
    <= 5000 * 5000 * (at.cos * at.cos + at.sin * at.sin)
    <= 5001 * 5001 * at.scale * at.scale
}

pub spec fn exact_spot(at: Placement, disc: Disc) -> Spot {
  Spot { x: at.x_of(disc), y: at.y_of(disc), radius: disc.radius * at.scale, scale: at.scale }
}

pub spec fn exact_spot_in(at: Placement, part: Part, probe: Probe) -> Spot {
  mix(
    mix(exact_spot(at, part.a), probe.a, exact_spot(at, part.b), probe.b),
    1,
    exact_spot(at, part.c),
    probe.c,
  )
}

spec fn grazes(
  probe: Probe,
  stretch: Stretch,
  part: Part,
  from: Pose,
  to: Pose,
  wall: Wall,
) -> Bool {
  at = between(from, to, probe, stretch)
  probe.is_valid()
    and stretch.times > 0
    and stretch.over > 0
    and is_life_size(at)
    and touches(exact_spot_in(at, part, probe), wall, probe.x, probe.y)
}

// No point of the part touches any point of the wall, at any instant of a rigid turn and move from
// one pose to the other. The turn is less than a right angle, so it's clear which way it goes.
pub spec fn turns_past(part: Part, from: Pose, to: Pose, wall: Wall) -> Bool {
  opaque
  from.cos * to.cos + from.sin * to.sin > 0 and every probe: Probe {
    every stretch: Stretch { not grazes(probe, stretch, part, from, to, wall) }
  }
}

pub proof fn clear_slide_is_clear_turn(
  part: Part,
  from: Pose,
  to: Pose,
  start: Part,
  end: Part,
  wall: Wall,
) {
  require is_small_turn(from, to), is_compact(part), never_meets(start, end, wall)
  require from.rounds_part_to(part, start), to.rounds_part_to(part, end)
  claim turns_past(part, from, to, wall)

  prove every probe: Probe {
    every stretch: Stretch { not grazes(probe, stretch, part, from, to, wall) }
  } by {
    probe_grazes_nothing(probe, stretch, part, from, to, start, end, wall)
  }
}
