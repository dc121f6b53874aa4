import ../rules/samples { drum_fare }

test "the cabs stand in reading order, with their doors toward the island" {
  layout = Layout(drum_fare())
  for place in 0..4 {
    (door, far_side) =
      (layout.bay(place).apply(Vector {}), layout.bay(place).apply(Vector { y: 900.0 }))
    expect (door.x > 0.0) == (place % 2 == 1) and (door.y > 0.0) == (place >= 2)
    expect layout.curb < door.y.abs() < far_side.y.abs()
  }
}
