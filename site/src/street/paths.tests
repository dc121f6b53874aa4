import ../dispatch/instruments { Instrument }
import ../geometry/shape { tube }
import ./tracing { worst_error }

const knob = Disc { x: 0, y: 0, radius: 100 }

test "a tube is two straight sides and two round ends" {
  expect part_path(tube(knob, Disc { ..knob, x: 500 }), 10.0)
    == "M 0.0 -90.0 L 500.0 -90.0 A 90 90 0 0 1 590.0 0.0 A 90 90 0 0 1 500.0 90.0"
      + " L 0.0 90.0 A 90 90 0 0 1 -90.0 0.0 A 90 90 0 0 1 0.0 -90.0 Z"
}

test "the thick end of a tapered tube is more than half a circle" {
  expect part_path(tube(Disc { ..knob, radius: 400 }, Disc { ..knob, x: 500 }), 0.0)
    == "M 240.0 -320.0 L 560.0 -80.0 A 100 100 0 0 1 600.0 0.0 A 100 100 0 0 1 560.0 80.0"
      + " L 240.0 320.0 A 400 400 0 0 1 -400.0 0.0 A 400 400 0 0 1 240.0 -320.0 Z"
}

test "a triangle has three sides, whichever way round its discs are given" {
  (east, south) = (Disc { ..knob, x: 400 }, Disc { ..knob, y: 300 })
  expect sides_of(Part { a: knob, b: east, c: south }).map(side => side.to) == [knob, east, south]
  expect sides_of(Part { a: knob, b: south, c: east }).map(side => side.to) == [knob, east, south]
}

test "a tube with one end inside the other is a circle" {
  expect part_path(tube(Disc { ..knob, radius: 20 }, knob), 0.0)
    == "M 100.0 0.0 A 100 100 0 0 1 -100.0 0.0 A 100 100 0 0 1 100.0 0.0 Z"
}

test "every case's path is within a fifth of a millimeter of its shape, at every size" {
  instrument = each(Instrument.all)
  for percent in 92..=106 {
    shape = instrument.case(percent: percent)
    expect worst_error(shape_path(shape), shape) <= 0.2
  }
}
