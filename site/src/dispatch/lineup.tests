import math { pi, tau }
import random
import ../geometry/shape { Disc, Part, Pose }
import ../geometry/vector { Vector, center }
import ../rules/samples { checked_drum, drum_offers, said_not_to_fit, said_to_fit }
import ../rules/way { gets_in }

fn fare_for(instrument: Instrument, margin: Margin, seed: Int) -> Fare {
  var rng = random.new(seed)
  line_up(instrument, margin, edit rng).fare
}

test "every case gets a fare at every margin, whose near misses are as near as was asked" {
  set_time_limit(120s)
  instrument = each(Instrument.all)
  for cm in 1..=10 {
    margin = 10 * cm
    fare = fare_for(instrument, margin, 100 * Int(instrument) + cm)
    for place, offer in fare.offers {
      expect offer.cab.door < offer.cab.length
      match offer.verdict {
        :fits(_, spare) => expect if place == fare.answer {
          spare == margin
        } else {
          spare >= margin
        }
        :ruled_out(reason) => {
          expect reason.shortfall() >= margin
          if place == fare.answer - 1 { expect reason.shortfall() <= margin + margin / 2 + 10 }
        }
      }
    }
  }
}

test "a fare keeps its margin only if the answer has just that, and no other cab has less" {
  // The sample's answer has 2 cm to spare.
  (place, offer, is_kept) = each(
    (2, said_not_to_fit(580, 1100), true),
    (2, said_not_to_fit(590, 1100), false),
    (3, said_to_fit(630, 1200), true),
    (3, said_to_fit(620, 1200), false),
    (1, said_to_fit(640, 1000), false),
  )

  var offers = drum_offers()
  offers[place] = offer
  expect checked_drum(offers).map(fare => keeps_margin(fare, 20)) == is_kept
}

test "every case can have its answer in every place, even at the widest margin" {
  set_time_limit(120s)
  (instrument, answer) = (each(Instrument.all), each(0..cab_count))
  for percent in [92, 106] {
    var rng = random.new(percent + answer)
    fare = propose(Passenger { instrument, percent }, 100, answer, edit rng)
    expect fare is some(found) and found.answer == answer and keeps_margin(found, 100)
  }
}

test "the answer turns up in every place about as often" {
  set_time_limit(120s)
  answers = List.filled_by(60, seed => fare_for(:alphorn, 50, seed).answer)
  for place in 0..cab_count { expect answers.count(answer => answer == place) >= 8 }
}

test "a cab could lose all that it has to spare, and the same maneuver would still work" {
  fare = fare_for(each(Instrument.all), 60, 3)
  for offer in fare.offers {
    :fits(way, spare) = offer.verdict else continue
    cab = offer.cab
    shrunk = Cab { door: cab.door - spare, length: cab.length - spare, depth: cab.depth - spare }

    // The way is moved back against the front wall, and its last push is left off.
    moved = way[..way.size - spare / 10].map(pose => Pose { ..pose, x: pose.x - spare / 2 })
    expect gets_in(fare.shape, shrunk, moved)
  }
}

// What follows is a plain model in floats, which shares no geometry with the rules.

// Points all round the edge of each part, about 5 mm apart.
fn rim_points(shape: Shape) -> List<Vector> {
  var points = List<Vector>()
  for part in shape.parts {
    corners = List.filled_by(360, degrees => farthest(part, F64(degrees).to_radians()))
    for i, from in corners {
      to = corners[(i + 1) % 360]
      count = ((to - from).length() / 5.0).ceil().to_int_clamped()
      for step in 0..count { points.push(from + (to - from) * (F64(step) / F64(count))) }
    }
  }

  points
}

fn farthest(part: Part, radians: F64) -> Vector {
  out = Vector { x: radians.cos(), y: radians.sin() }
  points = part.discs().map(disc => center(disc) + out * F64(disc.radius))
  points.max_by(point => point.x * out.x + point.y * out.y) else panic("a part has three discs")
}

fn is_open_air(cab: Cab, x: F64, y: F64) -> Bool {
  y < -50.0
    or (0.0 < x and x < F64(if y <= 0.0 { cab.door } else { cab.length }) and y < F64(cab.depth))
}

// How far the discs reach from side to side, when they're seen from this angle.
fn breadth(discs: [Disc], radians: F64) -> F64 {
  shadows =
    discs.map(disc => (F64(disc.x) * radians.cos() + F64(disc.y) * radians.sin(), F64(disc.radius)))
  (shadows.map(((at, radius)) => at + radius).max() else 0.0)
    - (shadows.map(((at, radius)) => at - radius).min() else 0.0)
}

test "in a plain model, a truly rigid case touches nothing halfway between its poses" {
  set_time_limit(120s)
  fare = fare_for(each(Instrument.all), 10, 5)
  offer = fare.offers[fare.answer]
  :fits(way, _) = offer.verdict else panic("the answer doesn't fit")
  points = rim_points(fare.shape)
  for i in 1..way.size {
    (from, to) = (way[i - 1], way[i])
    radians = from.radians() + ((to.radians() - from.radians() + pi).floor_mod(tau) - pi) / 2.0
    (x, y, cos, sin) =
      (F64(from.x + to.x) / 2.0, F64(from.y + to.y) / 2.0, radians.cos(), radians.sin())
    expect points.all(
      p => is_open_air(offer.cab, x + cos * p.x - sin * p.y, y + sin * p.x + cos * p.y)
    )
  }
}

test "in a plain model, a cab that's ruled out is too small at every angle" {
  set_time_limit(120s)
  fare = fare_for(each(Instrument.all), 10, each(0..8))
  for offer in fare.offers.filter(it => not it.fits()) {
    (cab, discs) = (offer.cab, fare.shape.discs())
    angles = List.filled_by(1800, tenths => (F64(tenths) / 10.0).to_radians())
    never_lies_flat = angles.all(
      it => breadth(discs, it) > F64(cab.length) or breadth(discs, it + pi / 2.0) > F64(cab.depth)
    )
    is_always_wider =
      fare.shape.parts.any(part => angles.all(it => breadth(part.discs(), it) > F64(cab.door)))
    expect never_lies_flat or is_always_wider
  }
}

// The claims would allow any two discs, and any figure that isn't too large.
test "in a plain model, the length that's given as from end to end is the case's longest" {
  set_time_limit(120s)
  instrument = each(Instrument.all.filter(it => it.pinch != :door))
  var rng = random.new(1)
  fare = propose(Passenger { instrument }, each(10, 100), 3, edit rng) else panic("no fare")
  discs = fare.shape.discs()
  longest = List.filled_by(1800, tenths => breadth(discs, (F64(tenths) / 10.0).to_radians())).max()
    else panic("there are angles")
  lengths = fare.offers.filter_map(offer => {
    if offer.verdict is :ruled_out(reason) and reason.gauge is :span(_, _) {
      reason.needs
    } else {
      none
    }
  })

  expect not lengths.is_empty() and lengths.all(it => -0.01 <= longest - F64(it) < 10.0)
}
