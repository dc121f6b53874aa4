import ../geometry/shape { Disc, tube }

// A tube that's 1 m long and 40 cm wide, and points into the cab.
const drum = Shape {
  parts: [tube(Disc { x: 0, y: -300, radius: 200 }, Disc { x: 0, y: 300, radius: 200 })],
}

const roomy = Cab { door: 500, length: 1300, depth: 1100 }

// The poses of a straight push, in steps of 10 cm.
fn push(x: F64, from: Int, to: Int) -> List<Pose> {
  List.filled_by((to - from) / 100 + 1, i => Pose(x, F64(from + 100 * i), 0.0))
}

test "a straight push through a wide door is a way in" {
  expect gets_in(drum, roomy, push(250.0, -650, 550))
}

test "a way has to start on the pavement and end in the cabin" {
  expect not gets_in(drum, roomy, push(250.0, -450, 550))
  expect not gets_in(drum, roomy, push(250.0, -650, 450))
  expect not gets_in(drum, roomy, [])
}

test "one disc of one part in the doorway is enough to spoil either end" {
  // The drum has a spike that reaches 20 cm past it, toward the street or toward the cabin.
  (base, toward) = (Disc { x: 0, y: 0, radius: 20 }, each(-1, 1))
  tip = Disc { x: 0, y: 680 * toward, radius: 20 }
  spike = each(
    Part { a: tip, b: base, c: base },
    Part { a: base, b: tip, c: base },
    Part { a: base, b: base, c: tip },
  )

  shape = Shape { parts: each([spike] + drum.parts, drum.parts + [spike]) }
  deep = Cab { ..roomy, depth: 1500 }
  expect gets_in(shape, deep, push(250.0, -850, 750))
  expect gets_in(shape, deep, push(250.0, -650, 750)) == (toward == -1)
  expect gets_in(shape, deep, push(250.0, -850, 550)) == (toward == 1)
}

test "a way can't go through any of the walls" {
  expect not gets_in(drum, roomy, push(900.0, -650, 550))
  expect not gets_in(drum, roomy, [Pose(900.0, -650.0, 0.0), Pose(900.0, 550.0, 0.0)])
  for (x, y) in [(190.0, 550.0), (1110.0, 550.0), (250.0, 610.0)] {
    detour = [Pose(x, y, 0.0), Pose(250.0, 550.0, 0.0)]
    expect not gets_in(drum, roomy, push(250.0, -650, 550) + detour)
  }
}

test "a way can't turn in one jump, even where there's room" {
  expect not gets_in(drum, roomy, [Pose(250.0, -2000.0, 0.1)] + push(250.0, -650, 550))
  expect gets_in(drum, roomy, [Pose(250.0, -2000.0, 0.01)] + push(250.0, -650, 550))
}

test "a turn between two poses may be about a degree, either way and from any angle" {
  degrees = F64(15 * each(0..24))
  from = Pose(0.0, -3000.0, degrees.to_radians())
  for (turn, is_allowed) in [(0.8, true), (-0.8, true), (1.2, false), (-1.2, false)] {
    expect can_step(drum, roomy, from, Pose(0.0, -3000.0, (degrees + turn).to_radians()))
      == is_allowed
  }
}

test "a case that reaches so far that the clearance might not cover its swing is refused" {
  (hub, still) = (Disc { x: 0, y: 0, radius: 50 }, Pose(0.0, -5000.0, 0.0))
  for (x, y, is_allowed) in [
    (2000, 0, true), (-1200, 800, true), (-2001, 0, false), (1200, -801, false),
  ] {
    shape = Shape { parts: drum.parts + [tube(hub, Disc { ..hub, x, y })] }
    expect can_step(shape, roomy, still, still) == is_allowed
  }
}

test "a push into a shallow cabin jams at the last pose that's clear" {
  // The eleventh pose is at y = 350, where the far end reaches 850.
  expect poses_reached(drum, Cab { ..roomy, depth: 900 }, push(250.0, -650, 550)) == 11
}
