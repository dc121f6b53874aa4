// Makes up the four cabs for a case. What's proposed isn't trusted: `Fare.checked` and
// `keeps_margin` have the last word.
import random { Rng }
import ../geometry/shape { Length, Shape }
import ../rules/cab { Cab }
import ../rules/fare { Fare, Offer, Place, Snug, cab_count }
import ../rules/measure { girth, overhang, reason_against }
import ./instruments { Instrument, Pinch }
import ./maneuver { Maneuver, goal_for }

// How near the near misses are, in millimeters. It's a whole number of centimeters.
pub type Margin = Int where 10 <= it <= 100 and it % 10 == 0

// What's needed to draw a case: the size that it was scaled to, and its angle in degrees as it
// waits.
pub data Passenger { instrument: Instrument, percent: Int = 100, slant: Int = 0 }

pub type Lineup { pub readonly passenger: Passenger, pub readonly fare: Fare }
  // The case that's drawn is the one that's judged.
  claim @fare.shape == @passenger.instrument.case(percent: @passenger.percent)

// The right cab has just `margin` to spare, and no other cab fits or misses by less.
pub spec fn has_margin(fare: Fare, margin: Int) -> Bool {
  every place, offer in fare.offers {
    match offer.verdict {
      :fits(_, spare) => spare >= margin and (place != fare.answer or spare == margin)
      :ruled_out(reason) => reason.needs - reason.has >= margin
    }
  }
}

pub fn line_up(instrument: Instrument, margin: Margin, edit rng: Rng) -> Lineup {
  claim result.passenger.instrument == instrument and has_margin(result.fare, margin)

  // The answer is drawn once, so that trying again can't favor a place.
  answer = rng.below(cab_count)
  for _ in 0..20 {
    slant = 180 * rng.below(2) + rng.between(12, 30) * (1 - 2 * rng.below(2))
    passenger = Passenger { instrument, percent: rng.between(92, 106), slant }
    if propose(passenger, margin, answer, edit rng) is some(fare) and keeps_margin(fare, margin) {
      return Lineup { passenger, fare }
    }
  }

  panic("no cabs could be found for the {instrument.title}")
}

fn keeps_margin(fare: Fare, margin: Margin) -> Bool {
  claim result == has_margin(fare, margin)

  for place, offer in fare.offers {
    gap = match offer.verdict {
      :fits(_, spare) => Int(spare)
      :ruled_out(reason) => reason.shortfall()
    }

    if gap < margin or (place == fare.answer and gap != margin) { return false }
  }

  true
}

// What a rank is built from. The cabins before `first_roomy` are too small, and from there to the
// answer it's the doors that are.
data Plan {
  shape: Shape,
  snug: Cab,
  pinch: Pinch,
  margin: Margin,
  first_roomy: Place,
  answer: Place,
}

fn propose(passenger: Passenger, margin: Margin, answer: Place, edit rng: Rng) -> Fare? {
  instrument = passenger.instrument
  shape = instrument.case(percent: passenger.percent)
  depth = shape.length() * (instrument.depth + rng.between(-3, 3)) / 100
  maneuver = Maneuver(shape, goal_for(shape, instrument.pinch, depth))
  first_roomy = match instrument.pinch {
    :door => 0
    :cabin => answer
    :either => if rng.chance(0.4) { answer } else { rng.between(0, answer) }
  }

  plan = Plan { shape, snug: maneuver.snug, pinch: instrument.pinch, margin, first_roomy, answer }
  growth = plan.growth()
  var offers = List<Offer>()
  for place in 0..cab_count {
    cabin = plan.cabin(place - first_roomy, growth)
    cab = Cab { ..cabin, door: min(plan.door(place, edit rng), cabin.length - 100) }
    offers.push(try offer_for(shape, cab, maneuver))
  }

  Fare.checked(shape, offers, Snug { cab: maneuver.snug, way: maneuver.poses(0) })
}

// The cab that's some steps up or down from the first roomy one. Cabs differ twice as much in
// length as in depth.
fn Plan.cabin(self, steps: Int, growth: Length) -> Cab {
  Cab {
    ..@snug,
    length: @snug.length + @margin + steps * growth,
    depth: @snug.depth + @margin + steps * (growth / 20 * 10),
  }
}

// How much longer each cabin is than the one before. It's the same all along the rank, so that no
// gap gives the answer away, and it's just enough for the last small cabin to miss by the margin.
fn Plan.growth(self) -> Length {
  var growth = @margin + 40
  if @pinch == :door { return growth }
  while overhang(@shape, @cabin(-1, growth)) < @margin { growth += 10 }
  growth
}

// Doors vary a little, so that they don't sort themselves into two kinds. Now and then a cab that's
// larger than the answer has a narrow one.
fn Plan.door(self, place: Place, edit rng: Rng) -> Length {
  leeway = 10 * rng.between(0, @margin / 10 + 1)
  is_trap = place > @answer and @pinch != :cabin and rng.chance(0.25)
  if @first_roomy <= place < @answer or is_trap {
    return girth(@shape) - @margin - leeway / 20 * 10
  }

  is_tight = place == @answer and (@first_roomy < @answer or @pinch == :door)

  // Where the door is never the trouble, it grows with the cab, so that a larger cab is roomier.
  widening = if @pinch == :cabin { place * (@margin + 20) } else { 0 }
  @snug.door + @margin + widening + (if is_tight { 0 } else { leeway })
}

// This is none for a cab in the gap, where there's neither a known way in nor a reason.
fn offer_for(shape: Shape, cab: Cab, maneuver: Maneuver) -> Offer? {
  spare = cab.spare_over(maneuver.snug)
  if spare >= 0 {
    return Offer { cab, verdict: :fits(maneuver.poses(spare), spare) }
  }

  Offer { cab, verdict: :ruled_out(try reason_against(shape, cab)) }
}
