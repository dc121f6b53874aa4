import ../geometry/shape { tube }

const post = Wall { min_x: 0, max_x: 100, min_y: 0, max_y: 100 }

fn ball(x: Int, y: Int) -> Part {
  disc = Disc { x, y, radius: 50 }
  tube(disc, disc)
}

fn stands_clear(part: Part) -> Bool { slides_past(part, part, post) }

test "a ball may slide along a wall only if it leaves the clearance" {
  expect slides_past(ball(-500, 153), ball(500, 153), post)
  expect not slides_past(ball(-500, 152), ball(500, 152), post)
}

test "a ball can't jump through a wall, though it's clear before and after" {
  expect stands_clear(ball(-200, 50)) and stands_clear(ball(300, 50))
  expect not slides_past(ball(-200, 50), ball(300, 50), post)
}

test "a ball may pass a corner on a slant" {
  // The corner is 53.0 mm from the first path, and 51.6 mm from the second.
  expect slides_past(ball(0, 275), ball(275, 0), post)
  expect not slides_past(ball(0, 273), ball(273, 0), post)
}

test "a wall that's wholly inside a part is a collision" {
  expect not stands_clear(Part {
    a: Disc { x: -900, y: -500, radius: 10 },
    b: Disc { x: 900, y: -500, radius: 10 },
    c: Disc { x: 0, y: 900, radius: 10 },
  })
}

test "a ball is clear just when it's far enough from the nearest point" (east: i8, north: i8) {
  (x, y) = (50 + Int(east), 50 + Int(north))
  gap = F64(x - x.clamp(0, 100)).hypot(F64(y - y.clamp(0, 100))) - 50.0
  if gap <= 2.0 { expect not stands_clear(ball(x, y)) }
  if gap > 2.1 { expect stands_clear(ball(x, y)) }
}

test "a tapered tube may lie close to a corner" {
  // Its side is the line 3x + 4y = 725, which passes 5 mm from the corner at (100, 100).
  (thick, thin) = (Disc { x: -125, y: 525, radius: 200 }, Disc { x: 575, y: -225, radius: 20 })
  expect stands_clear(tube(thick, thin))
}
