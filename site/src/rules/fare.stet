// One question for the player: a case, and the cabs that are offered for it. Only `Fare.checked`
// can make one, so every fare that the page shows keeps the claims below.
import ../geometry/shape { Length, Pose, Shape }
import ./cab { Cab }
import ./jamming { has_no_way, true_reason_leaves_no_way }
import ./reason { Reason, is_sound }
import ./way { gets_in, is_way_in, more_room_keeps_a_way }

pub const cab_count = 4

// A cab's place on the rank, where 0 is the smallest.
pub type Place = Int where 0 <= it < cab_count

// A cab that fits could lose `spare` from its door, its length and its depth, and still fit.
pub type Verdict = fits(way: List<Pose>, spare: Length) | ruled_out(Reason)

pub data Offer { cab: Cab, verdict: Verdict }

pub fn Offer.fits(self) -> Bool { @verdict is :fits(_, _) }

// The tightest cab that the case is known to get into, from which spare room is measured.
pub data Snug { cab: Cab, way: List<Pose> }

pub type Fare {
  pub readonly shape: Shape,
  pub readonly offers: List<Offer>,
  pub readonly answer: Place,
  snug: Snug,
}
  claim @offers.size == cab_count
  // Every cab that's labeled possible has a collision-free way in.
  claim every offer in @offers {
    if offer.verdict is :fits(way, _) { is_way_in(@shape, offer.cab, way) }
  }
  // Its spare room is really there: with that much taken off, there's still a way in.
  claim every offer in @offers {
    if offer.verdict is :fits(_, spare) { could_lose(spare, @shape, offer.cab, @snug.way) }
  }
  // Nor is that figure too low, since any more would make the cab tighter than the snug one.
  claim every offer in @offers {
    if offer.verdict is :fits(_, spare) { is_all_it_has(spare, offer.cab, @snug.cab) }
  }
  // Every cab that's labeled impossible has a true reason.
  claim every offer in @offers {
    if offer.verdict is :ruled_out(reason) { is_sound(reason, @shape, offer.cab) }
  }
  // So nobody is told that a cab is too small when some other maneuver would get the case in.
  claim every offer in @offers {
    if offer.verdict is :ruled_out(_) { has_no_way(@shape, offer.cab) }
  }
  // Exactly one cab is the smallest that works, and it's the answer.
  claim every place in 0..cab_count { is_smallest_that_fits(@offers, place) == (place == @answer) }
  // The cabs stand in order of size, so nobody is misled by a cab's label.
  claim every later in 0..cab_count {
    every earlier in 0..later { is_smaller(@offers[earlier].cab, @offers[later].cab) }
  }

spec fn could_lose(spare: Length, shape: Shape, cab: Cab, way: [Pose]) -> Bool {
  spare <= min(cab.door, min(cab.length, cab.depth)) and every shrunk: Cab {
    if shrunk.is_at_least(cab, spare) { is_way_in(shape, shrunk, way) }
  }
}

spec fn is_all_it_has(spare: Length, cab: Cab, snug: Cab) -> Bool {
  spare == min(min(cab.door - snug.door, cab.length - snug.length), cab.depth - snug.depth)
}

spec fn is_smaller(cab: Cab, other: Cab) -> Bool {
  cab.length < other.length and cab.depth < other.depth
}

spec fn is_smallest_that_fits(offers: [Offer], place: Int) -> Bool {
  0 <= place < offers.size
    and offers[place].verdict is :fits(_, _)
    and every other in 0..offers.size {
      if offers[other].verdict is :fits(_, _) {
        not is_smaller(offers[other].cab, offers[place].cab)
      }
    }
}

// The way into the smallest cab that fits.
pub fn Fare.best_way(self) -> List<Pose> {
  :fits(way, _) = @offers[@answer].verdict else panic("the answer always fits")
  way
}

// Returns none unless every verdict stands up, the cabs are in order, and one of them fits.
pub fn Fare.checked(take shape: Shape, take offers: List<Offer>, take snug: Snug) -> Fare? {
  claim if result is some(fare) {
    fare.shape == shape and fare.offers == offers and fare.snug == snug
  }

  if offers.size != cab_count { return none }
  for place in 1..cab_count {
    if not offers[place - 1].cab.is_smaller_than(offers[place].cab) { return none }
  }

  if not gets_in(shape, snug.cab, snug.way) { return none }
  prove every cab: Cab {
    if cab.is_at_least(snug.cab, 0) { is_way_in(shape, cab, snug.way) }
  } by {
    more_room_keeps_a_way(shape, snug.cab, cab, snug.way)
  }

  for offer in offers {
    match offer.verdict {
      :fits(way, spare) => {
        if spare != offer.cab.spare_over(snug.cab) { return none }
        if not gets_in(shape, offer.cab, way) { return none }
      }
      :ruled_out(reason) => {
        if not reason.rules_out(shape, offer.cab) { return none }
        proof true_reason_leaves_no_way(reason, shape, offer.cab)
      }
    }
  }

  answer = try offers.find_where(offer => offer.fits())
  Fare { shape, offers, answer, snug }
}
