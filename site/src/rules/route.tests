import ./samples { drum_fare }

// The drum is 60 cm across. The first cab's door is 55 cm, and the second's is 63.
fn drum_route(place: Place, fence: [Wall] = []) -> Route {
  Route.starting_at(at(305, -400), drum_fare(), place, fence) else panic("it's on the pavement")
}

fn at(x: Int, y: Int) -> Pose { Pose(F64(x), F64(y), 0.0) }

test "a route has to start with the whole case on the pavement" {
  expect Route.starting_at(at(305, -351), drum_fare(), 1, []) is not none
  expect Route.starting_at(at(305, each(-350, 305)), drum_fare(), 1, []) is none
}

test "the case is in once all of it is, and then it stays put" {
  var route = drum_route(1)
  expect route.step(at(305, 299)) and not route.is_in()
  expect route.step(at(305, 300)) and route.is_in()
  expect not route.step(at(305, 301)) and route.end() == at(305, 300)
  route.rewind(2)
  expect route.end() == at(305, 299) and not route.is_in()
}

test "no step jumps a wall, or a door that's too narrow" {
  var narrow = drum_route(0), wide = drum_route(1)
  expect not narrow.step(at(305, 400)) and narrow.poses.size == 1
  expect wide.step(at(650, -400)) and not wide.step(at(650, 400))
}

test "a step keeps more than 2 mm from a wall, and from the fence" {
  var route = drum_route(1, fence: [Wall { min_x: 2000, max_x: 2001, min_y: -9000, max_y: 0 }])
  expect route.step(at(1000, -400))
  expect not route.step(at(1000, -352)) and route.step(at(1000, -353))
  expect not route.step(at(1698, -353)) and not route.step(at(3000, -353))
  expect route.step(at(1697, -353))
}

test "a push is taken from 5 cm out, and not from a millimeter more" {
  out = each(1, 50, 51)
  var route = drum_route(1)
  expect route.step(at(305, 300 - out))
  expect route.finish([at(305, 300)]) == (out <= 50)
  expect route.end() == at(305, if out <= 50 { 300 } else { 249 })
}

test "none of a push is taken if it stops short, meets a wall or draws the case too far out" {
  var route = drum_route(1)
  expect route.step(at(305, 270))
  expect not route.finish([at(305, 280), at(305, 299)])
  expect not route.finish([at(305, 280), at(302, 290), at(305, 300)])
  expect not route.finish([at(305, 249), at(305, 300)])
  expect route.poses == [at(305, -400), at(305, 270)]
  expect route.finish([at(305, 250), at(305, 300)]) and route.poses.size == 4
}
