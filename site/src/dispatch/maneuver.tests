import ../rules/way { gets_in }
import ./instruments { Instrument }

fn usual_maneuver(instrument: Instrument) -> Maneuver {
  shape = instrument.case()
  Maneuver(shape, goal_for(shape, instrument.pinch, shape.length() * instrument.depth / 100))
}

test "every case gets into the cab that's built around its maneuver, and into a larger one" {
  instrument = each(Instrument.all)
  maneuver = usual_maneuver(instrument)
  snug = maneuver.snug
  expect gets_in(instrument.case(), snug, maneuver.poses(0))
  larger = Cab { door: snug.door + 70, length: snug.length + 70, depth: snug.depth + 70 }
  expect gets_in(instrument.case(), larger, maneuver.poses(70))
}

test "that cab is within a few centimeters of one that's ruled out" {
  instrument = each(Instrument.all)
  (shape, snug) = (instrument.case(), usual_maneuver(instrument).snug)
  if instrument.pinch != :cabin { expect 0 < snug.door - girth(shape) <= 40 }
  if instrument.pinch != :door { expect -70 <= overhang(shape, snug) < 0 }
}

test "the cabin is too shallow to push the case straight in" {
  instrument = each(Instrument.all)
  expect usual_maneuver(instrument).snug.depth < instrument.case().length() - 300
}
