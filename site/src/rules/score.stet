// What a pick says about the player.
import ./fare { Fare, Offer, Place }

// A hopeful pick was a cab that's this many millimeters too small. A careful one passed up a
// smaller cab that had this many to spare.
pub type Outcome = spot_on | hopeful(Size) | careful(Size)

pub fn judge(fare: Fare, pick: Place) -> Outcome {
  claim (result is :spot_on) == (pick == fare.answer)
  claim (result is :hopeful(_)) == (fare.offers[pick].verdict is :ruled_out(_))
  claim if result is :hopeful(by) { by > 0 }

  // A miss is scored by a figure that the fare has proved.
  claim if result is :hopeful(by) and fare.offers[pick].verdict is :ruled_out(reason) {
    by == reason.needs - reason.has
  }

  claim if result is :careful(by) { is_most_spare(by, fare.offers[..pick]) }

  match fare.offers[pick].verdict {
    :ruled_out(reason) => :hopeful(reason.shortfall())
    :fits(_, _) if pick == fare.answer => :spot_on
    :fits(_, _) => :careful(most_spare_before(fare, pick))
  }
}

spec fn is_most_spare(most: Int, offers: [Offer]) -> Bool {
  (any offer in offers { offer.verdict is :fits(_, spare) and spare == most })
    and every offer in offers {
      if offer.verdict is :fits(_, spare) { spare <= most }
    }
}

fn most_spare_before(fare: Fare, pick: Place) -> Size {
  var most: Size = 0
  for offer in fare.offers[..pick] {
    if offer.verdict is :fits(_, spare) { most = max(most, spare) }
  }

  most
}

// No miss counts for more than this, so one slip of the finger can't decide the result.
pub const worst_miss = 100

// The room that the player imagined, which is negative if they overlooked some.
pub fn Outcome.optimism(self) -> Int {
  claim -worst_miss <= result <= worst_miss
  claim if self is :spot_on { result == 0 }
  claim if self is :hopeful(by) {
    result == if by > worst_miss { worst_miss } else { by }
  }

  claim if self is :careful(by) {
    -result == if by > worst_miss { worst_miss } else { by }
  }

  match self {
    :spot_on => 0
    :hopeful(by) => min(by, worst_miss)
    :careful(by) => -min(by, worst_miss)
  }
}

// The average optimism, in millimeters.
pub fn lean(outcomes: [Outcome]) -> Int {
  claim if not outcomes.is_empty() { result == outcomes.sum(it => it.optimism()) / outcomes.size }

  // Nobody leans toward a mistake that they never made.
  claim if result > 0 {
    any outcome in outcomes { outcome is :hopeful(_) }
  }

  claim if result < 0 {
    any outcome in outcomes { outcome is :careful(_) }
  }

  if outcomes.is_empty() { 0 } else { outcomes.sum(it => it.optimism()) / outcomes.size }
}

pub fn hits(outcomes: [Outcome]) -> Int { outcomes.count(it => it is :spot_on) }

pub table Packer | title: Str            | motto: Str {
  dreamer        | "Incurable optimist"  | "You've never met a door that you believed."
  optimist       | "Hopeful packer"      | "One more shove, and it's sure to go in."
  surveyor       | "Human tape measure"  | "Ten cabs, and not a centimeter wasted."
  realist        | "Clear-eyed realist"  | "You see doors just as they are, give or take."
  gambler        | "Even-handed gambler" | "You miss a lot, but at least you miss both ways."
  worrier        | "Careful packer"      | "You'd rather pay for air than scratch the varnish."
  pessimist      | "Devout pessimist"    | "You'd order a van for a piccolo."
}

// A lean of this many millimeters earns a name, and one of this many earns a stronger one.
pub const mild_lean = 4
pub const strong_lean = 20

pub fn packer(outcomes: [Outcome]) -> Packer {
  if hits(outcomes) == outcomes.size { return :surveyor }
  match lean(outcomes) {
    mm if mm >= strong_lean => :dreamer
    mm if mm >= mild_lean => :optimist
    mm if mm <= -strong_lean => :pessimist
    mm if mm <= -mild_lean => :worrier
    else => if 2 * hits(outcomes) >= outcomes.size { :realist } else { :gambler }
  }
}
