// A fare that's simple enough to work out by hand: a drum 60 cm across, which is pushed straight
// in.
import ../geometry/shape { Disc, Length, Pose, Shape, tube }
import ./cab { Cab }
import ./fare { Fare, Offer, Snug }
import ./reason { Reason }

const head = Disc { x: 0, y: 0, radius: 300 }

pub const drum = Shape { parts: [tube(head, head)] }

fn cab(door: Length, side: Length) -> Cab { Cab { door, length: side, depth: side } }

// It has 5 mm all round in this cab.
pub fn snug_drum() -> Snug {
  Snug { cab: cab(610, 610), way: [Pose(305.0, -400.0, 0.0), Pose(305.0, 305.0, 0.0)] }
}

pub fn said_to_fit(door: Length, side: Length) -> Offer {
  Offer { cab: cab(door, side), verdict: :fits(snug_drum().way, max(door - 610, 0)) }
}

pub fn said_not_to_fit(door: Length, side: Length) -> Offer {
  Offer {
    cab: cab(door, side),
    verdict: :ruled_out(Reason { gauge: :circle(head), needs: 600, has: door }),
  }
}

// The first cab is 5 cm short, the second has 2 cm to spare, the third is 3 cm short, and the last
// has 9 cm to spare.
pub fn drum_offers() -> List<Offer> {
  [
    said_not_to_fit(550, 900), said_to_fit(630, 1000), said_not_to_fit(570, 1100),
    said_to_fit(700, 1200),
  ]
}

pub fn checked_drum(offers: [Offer]) -> Fare? { Fare.checked(drum, offers, snug_drum()) }

pub fn drum_fare() -> Fare {
  checked_drum(drum_offers()) else panic("the sample is refused")
}
