import math { pi }
import ./shape { tube }

// A tube from y = -400 to y = 400, counting its round ends, which is 200 wide.
const pill = Shape {
  parts: [tube(Disc { x: 0, y: -300, radius: 100 }, Disc { x: 0, y: 300, radius: 100 })],
}

fn width(outline: Outline, low: F64, high: F64) -> Text {
  extent = outline.slice(low, high) else return "nothing"
  (extent.high - extent.low).to_fixed(0)
}

test "a slice is as wide as the straight sides, a round end or nothing" {
  expect width(Outline(pill, 0.0), -10.0, 10.0) == "200"
  expect width(Outline(pill, 0.0), 380.0, 500.0) == "120"
  expect width(Outline(pill, 0.0), 401.0, 500.0) == "nothing"
  expect width(Outline(pill, 5.0), -10.0, 10.0) == "210"
}

test "a slice on a slant is wider, and more so through a thick wall" {
  slanted = Outline(pill, 0.0).turned(pi / 4.0)
  expect width(slanted, 0.0, 0.0) == "283"
  expect width(slanted, -25.0, 25.0) == "333"
}

test "an outline knows how far it reaches" {
  expect Outline(pill, 0.0).heights() == Extent { low: -400.0, high: 400.0 }
  expect Outline(pill, 5.0).radius() == 405.0
}
