// Looks for a reason that rules a cab out. Its figures are in whole centimeters, and are rounded in
// the cab's favor, so that they're true as the page prints them.
import ../geometry/shape { Disc, Length, Part, Shape }
import ./cab { Cab }
import ./reason { Gauge, Reason, doubled_area, is_sound, squared_distance, thinnest }

// The measurement that the cab fails by the most, if it fails any.
pub fn reason_against(shape: Shape, cab: Cab) -> Reason? {
  claim if result is some(reason) { is_sound(reason, shape, cab) }

  reason =
    try (door_readings(shape, cab.door) + cabin_readings(shape, cab)).max_by(it => it.shortfall())
  if reason.rules_out(shape, cab) { reason } else { none }
}

// No door narrower than this can take the case.
pub fn girth(shape: Shape) -> Length { door_readings(shape, 0).map(it => it.needs).max() else 0 }

// How much too long the case is for the cabin. It's negative if its ends have room to spare.
pub fn overhang(shape: Shape, cab: Cab) -> Int {
  cabin_readings(shape, cab).map(it => it.shortfall()).max() else 0
}

fn door_readings(shape: Shape, door: Length) -> List<Reason> {
  var readings = List<Reason>()
  for disc in shape.discs() {
    readings.push(Reason {
      gauge: :circle(disc),
      needs: round_down(F64(2 * disc.radius)),
      has: door,
    })
  }

  for part in shape.parts {
    if doubled_area(part.a, part.b, part.c) == 0 { continue }
    readings.push(Reason { gauge: :wedge(part), needs: round_down(least_width(part)), has: door })
  }

  readings
}

fn least_width(part: Part) -> F64 {
  longest = max(distance(part.a, part.b), max(distance(part.b, part.c), distance(part.c, part.a)))
  F64(doubled_area(part.a, part.b, part.c).abs()) / longest + F64(2 * thinnest(part))
}

fn cabin_readings(shape: Shape, cab: Cab) -> List<Reason> {
  discs = shape.discs()
  var readings = List<Reason>()
  for i, b in discs {
    for a in discs[..i] {
      ends = a.radius + b.radius

      // Ends that are broader than the cabin have no diagonal to lie along.
      if ends > min(cab.length, cab.depth) { continue }
      diagonal = F64(cab.length - ends).hypot(F64(cab.depth - ends))
      (needs, has) = (round_down(distance(a, b) + F64(ends)), round_up(diagonal + F64(ends)))
      readings.push(Reason { gauge: :span(a, b), needs, has })
    }
  }

  readings
}

fn distance(a: Disc, b: Disc) -> F64 { F64(squared_distance(a, b)).sqrt() }

fn round_down(mm: F64) -> Length { 10 * (mm / 10.0).floor().to_int_clamped() }

pub fn round_up(mm: F64) -> Length { 10 * (mm / 10.0).ceil().to_int_clamped() }
