// Where a player has taken the case so far. It only grows by a step that passes the same check as a
// stored way's, so the code that steers the case needn't be trusted.
import ../geometry/shape { Pose, Shape }
import ./cab { Cab, Wall }
import ./clearance { slides_past }
import ./fare { Fare, Place }
import ./turning { clear_slide_is_clear_turn, is_compact, is_small_turn, turns_past }
import ./way {
  can_rest, can_step, is_clear_step, is_inside, is_outside, is_way_in, lies_in_cabin,
  lies_on_pavement,
}

// The musician helps only with a case that's at most this far outside the cabin.
const last_stretch = 50

// `fence` is whatever else is solid, besides the cab.
pub type Route {
  pub readonly fare: Fare,
  pub readonly place: Place,
  pub readonly fence: List<Wall>,
  pub readonly poses: List<Pose>,
}
  claim @poses.size >= 1 and lies_on_pavement(@fare.shape, @poses[0])
  // The case never touches a wall or the fence, at a pose or on its way to the next.
  claim every i in 1..@poses.size {
    is_clear_step(@fare.shape, @fare.offers[@place].cab, @poses[i - 1], @poses[i])
  }
  claim every i in 1..@poses.size { is_clear_of(@fence, @fare.shape, @poses[i - 1], @poses[i]) }

spec fn is_clear_of(fence: [Wall], shape: Shape, from: Pose, to: Pose) -> Bool {
  every part in shape.parts {
    every wall in fence { turns_past(part, from, to, wall) }
  }
}

fn keeps_off(fence: [Wall], shape: Shape, from: Pose, to: Pose) -> Bool {
  claim if result { is_clear_of(fence, shape, from, to) }

  if not is_small_turn(from, to) { return false }
  for part in shape.parts {
    if not is_compact(part) { return false }
    (start, end) = (from.place_part(part), to.place_part(part))
    for wall in fence {
      if not slides_past(start, end, wall) { return false }
      proof clear_slide_is_clear_turn(part, from, to, start, end, wall)
    }
  }

  true
}

// This is none unless the first pose has the whole case on the pavement.
pub fn Route.starting_at(first: Pose, fare: Fare, place: Place, fence: [Wall]) -> Route? {
  claim (result is not none) == lies_on_pavement(fare.shape, first)
  claim if result is some(route) {
    route.poses == [first] and route.fare == fare and route.place == place and route.fence == fence
  }

  if not is_outside(fare.shape, first) { return none }
  Route { fare, place, fence, poses: [first] }
}

pub fn Route.cab(self) -> Cab { @fare.offers[@place].cab }

// Where the case is now.
pub fn Route.end(self) -> Pose { @poses[@poses.size - 1] }

pub fn Route.is_in(self) -> Bool {
  spec offer = @fare.offers[@place]
  claim result
    == (@poses.size >= 2 and lies_in_cabin(@fare.shape, offer.cab, @poses[@poses.size - 1]))
  claim if result { is_way_in(@fare.shape, offer.cab, @poses) }

  // Nobody gets the case into a cab that's labeled impossible.
  claim if offer.verdict is :ruled_out(_) { not result }

  @poses.size >= 2 and is_inside(@fare.shape, @cab(), @end())
}

// Returns false if the step is refused, as any is once the case is in.
pub fn Route.step(edit self, to: Pose) -> Bool {
  claim @poses == if result { old @poses + [to] } else { old @poses }
  claim @fare == old @fare and @place == old @place and @fence == old @fence
  claim if old @is_in() { not result }

  from = @end()
  if @is_in() or not can_step(@fare.shape, @cab(), from, to) { return false }
  if not keeps_off(@fence, @fare.shape, from, to) { return false }
  @poses.push(to)
  true
}

// The same, but it also refuses a pose that the case might not be able to leave. Every move by hand
// is made of these (see hands/sticking.stet).
pub fn Route.step_to_rest(edit self, to: Pose) -> Bool {
  can_rest(@fare.shape, @cab(), to) and @step(to)
}

// Goes back to when it had this many poses.
pub fn Route.rewind(edit self, size: Size) {
  require 1 <= size <= @poses.size
  claim @poses == (old @poses)[..size]

  @poses.truncate(size)
}

// The limit is written out, so that the claims don't take it from the code.
pub spec fn lies_within_5_cm(shape: Shape, cab: Cab, pose: Pose) -> Bool {
  every part in shape.parts {
    every disc in [part.a, part.b, part.c] {
      pose.rounded(disc).x - disc.radius >= -50
        and pose.rounded(disc).x + disc.radius <= cab.length + 50
        and pose.rounded(disc).y - disc.radius >= -50
        and pose.rounded(disc).y + disc.radius <= cab.depth + 50
    }
  }
}

pub fn Route.is_nearly_in_at(self, pose: Pose) -> Bool {
  claim result == lies_within_5_cm(@fare.shape, @cab(), pose)

  cab = @cab()
  @fare.shape.parts.all(part => pose.place_part(part).discs().all(disc => {
    inset = disc.radius - last_stretch
    inset <= disc.x <= cab.length - inset and inset <= disc.y <= cab.depth - inset
  }))
}

// Takes the musician's push if all of it is allowed and it gets the case in, and else none of it.
pub fn Route.finish(edit self, push: [Pose]) -> Bool {
  claim @poses == if result { old @poses + push } else { old @poses }
  claim @fare == old @fare and @place == old @place and @fence == old @fence
  claim if result { @is_in() }

  // The case is never more than 5 cm out, from where it was left until it's in.
  claim if result { lies_within_5_cm(@fare.shape, @cab(), old @end()) }
  claim if result {
    every pose in push { lies_within_5_cm(@fare.shape, @cab(), pose) }
  }

  if not @is_nearly_in_at(@end()) or not push.all(pose => @is_nearly_in_at(pose)) { return false }
  var pushed = copy self
  for pose in push {
    if not pushed.step(pose) { return false }
  }

  if not pushed.is_in() { return false }
  self = pushed
  true
}
