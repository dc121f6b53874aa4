import math { pi }

test "a pose turns a disc about the origin, and then moves it" {
  disc = Disc { x: 300, y: 100, radius: 50 }
  expect Pose(10.0, 20.0, 0.0).place(disc) == Disc { x: 310, y: 120, radius: 50 }
  expect Pose(10.0, 20.0, pi / 2.0).place(disc) == Disc { x: -90, y: 320, radius: 50 }
  expect Pose(0.0, 0.0, pi / 6.0).place(disc) == Disc { x: 210, y: 237, radius: 50 }
}

test "every angle makes a pose, which remembers it" {
  tenths = each(-1799..1800)
  radians = (F64(tenths) / 10.0).to_radians()
  expect Pose(0.0, 0.0, radians).radians().is_near(radians, 0.0001)
}

test "a disc that two parts share is listed once" {
  (a, b, c) =
    (Disc { x: 0, y: 0, radius: 1 }, Disc { x: 5, y: 0, radius: 2 }, Disc { x: 9, y: 4, radius: 3 })
  expect Shape { parts: [tube(a, b), tube(b, c)] }.discs() == [a, b, c]
}
