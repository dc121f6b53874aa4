// A way in is a list of poses that takes a case from the pavement to the cabin.
import ../geometry/shape { Part, Pose, Shape }
import ./cab { Cab, is_on_pavement, wall_thickness }
import ./clearance { less_wall_is_never_met, never_meets, slides_past }
import ./turning {
  clear_slide_is_clear_turn, is_compact, is_small_turn, turns_past, turns_past_less_wall,
}

// The two ends of a way, as the claims mean them. They share nothing with the checks below. A part
// is stretched round its discs, so it's wherever all three of them are.
pub spec fn lies_on_pavement(shape: Shape, pose: Pose) -> Bool {
  every part in shape.parts {
    every disc in [part.a, part.b, part.c] { pose.rounded(disc).y + disc.radius < -wall_thickness }
  }
}

pub spec fn lies_in_cabin(shape: Shape, cab: Cab, pose: Pose) -> Bool {
  every part in shape.parts {
    every disc in [part.a, part.b, part.c] {
      pose.rounded(disc).x - disc.radius >= 0
        and pose.rounded(disc).x + disc.radius <= cab.length
        and pose.rounded(disc).y - disc.radius >= 0
        and pose.rounded(disc).y + disc.radius <= cab.depth
    }
  }
}

pub fn is_outside(shape: Shape, pose: Pose) -> Bool {
  claim result == lies_on_pavement(shape, pose)

  shape.parts.all(part => pose.place_part(part).discs().all(is_on_pavement))
}

pub fn is_inside(shape: Shape, cab: Cab, pose: Pose) -> Bool {
  claim result == lies_in_cabin(shape, cab, pose)

  shape.parts.all(part => pose.place_part(part).discs().all(disc => cab.holds(disc)))
}

pub spec fn is_clear_step(shape: Shape, cab: Cab, from: Pose, to: Pose) -> Bool {
  is_small_turn(from, to) and every part in shape.parts {
    from.rounds_part_to(part, from.rounded_part(part))
      and to.rounds_part_to(part, to.rounded_part(part))
      and every wall in cab.walls() {
        never_meets(from.rounded_part(part), to.rounded_part(part), wall)
          and turns_past(part, from, to, wall)
      }
  }
}

pub spec fn is_way_in(shape: Shape, cab: Cab, poses: [Pose]) -> Bool {
  poses.size >= 2
    and lies_on_pavement(shape, poses[0])
    and lies_in_cabin(shape, cab, poses[poses.size - 1])
    and every i in 1..poses.size { is_clear_step(shape, cab, poses[i - 1], poses[i]) }
}

pub fn can_step(shape: Shape, cab: Cab, from: Pose, to: Pose) -> Bool {
  claim if result { is_clear_step(shape, cab, from, to) }

  if not is_small_turn(from, to) { return false }
  for part in shape.parts {
    if not is_compact(part) { return false }
    (start, end) = (from.place_part(part), to.place_part(part))
    for wall in cab.walls() {
      if not slides_past(start, end, wall) { return false }
      proof clear_slide_is_clear_turn(part, from, to, start, end, wall)
    }
  }

  true
}

// The check works from guesses, and at the very edge of the clearance it may let the case into a
// pose and then find no way out. It always finds one where it would let the case stand still.
pub fn can_rest(shape: Shape, cab: Cab, pose: Pose) -> Bool { can_step(shape, cab, pose, pose) }

// How many of the poses the case gets through before a step is refused. It's always put in the
// first. A film may jam a little sooner than this (see `up_to_jam`).
pub fn poses_reached(shape: Shape, cab: Cab, poses: [Pose]) -> Size {
  claim min(1, poses.size) <= result <= poses.size
  claim every i in 1..result { is_clear_step(shape, cab, poses[i - 1], poses[i]) }

  for i in 1..poses.size {
    if not can_step(shape, cab, poses[i - 1], poses[i]) { return i }
  }

  poses.size
}

pub fn gets_in(shape: Shape, cab: Cab, poses: [Pose]) -> Bool {
  claim if result { is_way_in(shape, cab, poses) }

  poses.size >= 2
    and is_outside(shape, poses[0])
    and is_inside(shape, cab, poses[poses.size - 1])
    and poses_reached(shape, cab, poses) == poses.size
}

pub proof fn more_room_keeps_a_way(shape: Shape, cab: Cab, larger: Cab, poses: [Pose]) {
  require is_way_in(shape, cab, poses), larger.is_at_least(cab, 0)
  claim is_way_in(shape, larger, poses)

  prove every i in 1..poses.size { is_clear_step(shape, larger, poses[i - 1], poses[i]) } by {
    more_room_keeps_a_step(shape, cab, larger, poses[i - 1], poses[i])
  }
}

proof fn more_room_keeps_a_step(shape: Shape, cab: Cab, larger: Cab, from: Pose, to: Pose) {
  require is_clear_step(shape, cab, from, to), larger.is_at_least(cab, 0)
  claim is_clear_step(shape, larger, from, to)

  prove every part in shape.parts {
    every i, wall in larger.walls() {
      never_meets(from.rounded_part(part), to.rounded_part(part), wall)
        and turns_past(part, from, to, wall)
    }
  } by {
    less_wall_is_never_met(from.rounded_part(part), to.rounded_part(part), cab.walls()[i], wall)
    turns_past_less_wall(part, from, to, cab.walls()[i], wall)
  }
}
