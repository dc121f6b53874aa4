import ../geometry/shape { tube }

const body = Disc { x: 0, y: 0, radius: 300 }
const head = Disc { x: 1500, y: 0, radius: 100 }
const banjo = Shape { parts: [tube(body, head)] }

// A right triangle with sides of 60, 80 and 100 cm, which is 48 cm across at its narrowest.
const corners = Part {
  a: Disc { x: 0, y: 0, radius: 50 },
  b: Disc { x: 800, y: 0, radius: 50 },
  c: Disc { x: 0, y: 600, radius: 90 },
}

const zither = Shape { parts: [corners] }

fn with_door(door: Length) -> Cab { Cab { door, length: 3000, depth: 3000 } }

test "a circle rules out a door that's narrower than it, and no other" {
  expect reason_against(banjo, with_door(590))
    == Reason { gauge: :circle(body), needs: 600, has: 590 }
  expect reason_against(banjo, with_door(600)) is none
  expect girth(banjo) == 600
}

test "a triangle rules out a door that's narrower than it is at its narrowest" {
  expect reason_against(zither, with_door(570))
    == Reason { gauge: :wedge(corners), needs: 580, has: 570 }
  expect reason_against(zither, with_door(580)) is none
}

test "a case is too long if its ends can't reach opposite corners" {
  // The centers have 120 by 90 cm to move in, whose diagonal is just the 150 cm between them.
  exact = Cab { door: 900, length: 1600, depth: 1300 }
  expect reason_against(banjo, exact) is none
  expect overhang(banjo, exact) == 0

  // Here the diagonal is 142.1 cm, and the two ends add 40.
  expect reason_against(banjo, Cab { ..exact, length: 1500 })
    == Reason { gauge: :span(body, head), needs: 1900, has: 1830 }
}

test "a cab that fails twice is given the worse reason" {
  expect reason_against(banjo, Cab { door: 580, length: 1500, depth: 1300 })?.gauge
    == :span(body, head)
  expect reason_against(banjo, Cab { door: 400, length: 1500, depth: 1300 })?.gauge == :circle(body)
}

test "a reason with a false figure, or about another case, rules nothing out" {
  cab = with_door(590)
  expect not Reason { gauge: :circle(body), needs: 610, has: 590 }.rules_out(banjo, cab)
  expect not Reason { gauge: :circle(body), needs: 600, has: 580 }.rules_out(banjo, cab)
  expect not Reason { gauge: :circle(body), needs: 600, has: 590 }.rules_out(zither, cab)
  expect not Reason { gauge: :wedge(corners), needs: 600, has: 590 }.rules_out(zither, cab)
  expect not Reason { gauge: :span(body, head), needs: 1900, has: 1800 }.rules_out(banjo, cab)
}
