test "a position turns the short way round" {
  (from, to) =
    (Position { at: Vector {}, radians: 3.0 }, Position { at: Vector { x: 10.0 }, radians: -3.0 })
  expect from.toward(to, 0.5).transform() == "translate(5.0 0.0) rotate(180.00)"
}

test "a point is taken out of a frame, and back into it" {
  frame = Position { at: Vector { x: 100.0, y: 20.0 }, radians: pi / 2.0 }
  (inner, outer) = (Vector { x: 3.0, y: 4.0 }, Vector { x: 96.0, y: 23.0 })
  expect (frame.apply(inner) - outer).length() < 0.001
  expect (frame.unapply(outer) - inner).length() < 0.001
}
