const cab = Cab { door: 700, length: 1500, depth: 1200 }

test "a cabin holds a disc that touches its walls, and not one that pokes through" {
  expect cab.holds(Disc { x: 100, y: 100, radius: 100 })
  expect cab.holds(Disc { x: 1400, y: 1100, radius: 100 })
  for (x, y) in [(99, 600), (1401, 600), (300, 99), (300, 1101)] {
    expect not cab.holds(Disc { x, y, radius: 100 })
  }
}

test "a disc in the doorway isn't on the pavement" {
  expect is_on_pavement(Disc { x: 300, y: -151, radius: 100 })
  expect not is_on_pavement(Disc { x: 300, y: -150, radius: 100 })
}

test "a cab is smaller only if its cabin is both shorter and shallower" {
  expect cab.is_smaller_than(Cab { door: 500, length: 1510, depth: 1210 })
  expect not cab.is_smaller_than(Cab { door: 900, length: 2000, depth: 1200 })
  expect not cab.is_smaller_than(cab)
}
