import ../rules/samples { drum_fare }

test "the cabs stand in reading order, with their doors toward the island" {
  layout = Layout(drum_fare())
  for place in 0..4 {
    (door, far_side) =
      (layout.bay(place).apply(Vector {}), layout.bay(place).apply(Vector { y: 900.0 }))
    expect (door.x > 0.0) == (place % 2 == 1) and (door.y > 0.0) == (place >= 2)
    expect layout.curb < door.y.abs() < far_side.y.abs()
  }
}

test "the overview takes in every cab from bumper to bumper" {
  layout = Layout(drum_fare())
  camera = layout.overview()
  for place, cab in layout.cabs {
    for x in [-nose, F64(cab.length) + tail] {
      seen = (layout.bay(place).apply(Vector { x, y: F64(cab.depth + 50) }) - camera.center)
        * camera.zoom
      expect seen.x.abs() < frame.x / 2.0 and seen.y.abs() < frame.y / 2.0
    }
  }
}
