// Reads the picture back from the page, and holds it against the fare that was judged.
import test_tabs { BoundingBox, BrowserTab, css, wait }
import ../dispatch/docket { Docket }
import ../dispatch/instruments { Instrument }
import ../dispatch/seeded { seeded_lineup }
import ../geometry/vector { Vector }
import ../testing/opening { open_first_fare }
import ../testing/playing { at_each_fare, click_cab, play }
import ../testing/pointing { point_in }
import ../testing/reading { drawn_position, number_in }
import ./tracing { true_reach, worst_error }

with test_tabs

// Which pose of the way something is drawn at, given its place and angle in the cab's own frame.
fn pose_number(way: [Pose], at: Vector, radians: F64) -> Int? {
  way.find_where(pose => {
    (at - Vector { x: F64(pose.x), y: F64(pose.y) }).length() < 0.2
      and (
        Vector.at_angle(radians) - Vector { x: F64(pose.cos), y: F64(pose.sin) } / 10_000.0
      ).length() < 0.0002
  })
}

fn pose_of_case(tab: BrowserTab, place: Place, way: [Pose]) -> Int? {
  (case, bay) = (drawn_position(tab, ".luggage"), drawn_position(tab, ".bay[data-place='{place}']"))
  pose_number(
    way,
    (case.at - bay.at).turned_by(Vector.at_angle(-bay.radians)),
    case.radians - bay.radians,
  )
}

test "as it's played, the case and its trail are drawn only at poses of the stored way" {
  set_time_limit(120s)
  (place, fare) = (each(0..4), Docket(5).lineup(0).fare)
  way = if fare.offers[place].verdict is :fits(own, _) { own } else { fare.best_way() }
  tab = open_first_fare()
  tab.set_frame_rate(40)
  click_cab(tab, letter(place))
  var seen = List<Int?>()
  for _ in 0..200 {
    wait(25ms)
    if tab.count(css(".trail:not(.faded)")) == 1 { seen.push(pose_of_case(tab, place, way)) }
  }

  numbers = seen.filter_map(it => it)
  expect numbers.size == seen.size and numbers == numbers.sorted() and Set.of(numbers).size >= 5
  if fare.offers[place].fits() {
    expect pose_of_case(tab, place, way) == way.size - 1
    expect drawn_position(tab, ".trail") == drawn_position(tab, ".bay[data-place='{place}']")
    shadow = drawn_position(tab, ".trail > :last-child")
    expect pose_number(way, shadow.at, shadow.radians) is not none
  }
}

// A box on the screen, in millimeters in a cab's own frame.
data Patch { left: F64, right: F64, near: F64, far: F64 }

fn patch(left: Int, right: Int, near: Int, far: Int) -> Patch {
  Patch { left: F64(left), right: F64(right), near: F64(near), far: F64(far) }
}

const tolerance = 0.5

fn Patch.is_near(self, other: Patch) -> Bool {
  [@left - other.left, @right - other.right, @near - other.near, @far - other.far].all(
    it => it.abs() <= tolerance
  )
}

fn Patch.overlaps(self, other: Patch) -> Bool {
  min(@right, other.right) - max(@left, other.left) > tolerance
    and min(@far, other.far) - max(@near, other.near) > tolerance
}

// Measures from the corner of this cab's floor, as the browser has laid things out, so that a style
// or a transform counts too. The scale always comes from the first cab.
fn patches(tab: BrowserTab, lineup: Lineup, place: Place, selector: Str) -> List<Patch> {
  floors = tab.bounding_boxes(css(".floor"))
  (floor, mm) = (floors[place], F64(lineup.fare.offers[0].cab.length) / floors[0].width)
  tab.bounding_boxes(css(selector)).map(box => {
    (x, y) = if place < 2 {
      (floor.x + floor.width - box.x - box.width, floor.y + floor.height - box.y - box.height)
    } else {
      (box.x - floor.x, box.y - floor.y)
    }

    Patch { left: x * mm, right: (x + box.width) * mm, near: y * mm, far: (y + box.height) * mm }
  })
}

// A browser's box for a turned shape is the box round its own box.
fn turned_box(shape: Shape, pose: Pose) -> Patch {
  reach = [(-1.0, 0.0), (1.0, 0.0), (0.0, -1.0), (0.0, 1.0)].map(((x, y)) => {
    shape.parts.map(part => true_reach(part, Vector { x, y })).max() else panic("a case has parts")
  })

  (cos, sin) = (F64(pose.cos) / 10_000.0, F64(pose.sin) / 10_000.0)
  var xs = List<F64>(), ys = List<F64>()
  for x in [-reach[0], reach[1]] {
    for y in [-reach[2], reach[3]] {
      xs.push(F64(pose.x) + cos * x - sin * y)
      ys.push(F64(pose.y) + sin * x + cos * y)
    }
  }

  xs.sort()
  ys.sort()
  Patch { left: xs[0], right: xs[3], near: ys[0], far: ys[3] }
}

test "every case is drawn as the shape that's judged, to the cabs' scale, where its way ends" {
  set_time_limit(120s)
  at_each_fare((tab, lineup) => {
    (fare, way) = (lineup.fare, lineup.fare.best_way())
    expect worst_error(tab.attribute(css(".shell"), "d") else "", fare.shape) <= 0.2

    // The instrument adds nothing to the box round its shell.
    for drawn in patches(tab, lineup, fare.answer, ".shell, .luggage") {
      expect drawn.is_near(turned_box(fare.shape, way[way.size - 1]))
    }
  })
}

test "every cab's doorway, wall and cabin are drawn as they're judged, with nothing in the way" {
  set_time_limit(120s)
  at_each_fare((tab, lineup) => {
    for place, offer in lineup.fare.offers {
      (cab, taxi) = (offer.cab, ".bay[data-place='{place}'] .taxi")
      (doorway, cabin) = (patch(0, cab.door, -50, 0), patch(0, cab.length, 0, cab.depth))
      expect patches(tab, lineup, place, "{taxi} .floor")[0].is_near(cabin)

      // The doorway runs a little way onto the floor, so that there's no seam.
      expect patches(tab, lineup, place, "{taxi} .doorway")[0]
        .is_near(Patch { ..doorway, far: 10.0 })
      posts = patches(tab, lineup, place, "{taxi} .post")
      expect posts[0].is_near(patch(-70, 0, -50, 0))
      expect posts[1].is_near(patch(cab.door, cab.door + 70, -50, 0))

      // The body's side is the judged wall, and only light and shade fall beyond it.
      expect patches(tab, lineup, place, "{taxi} .paint")[0].near.is_near(-50.0, tolerance)
      for solid in patches(
        tab,
        lineup,
        place,
        "{taxi} > :not(.shadow, .door-light, [fill='url(#beam)'])",
      ) {
        expect solid.near >= -50.0 - tolerance
      }

      // Whatever is drawn over the floor is the doorway, its light, or the door once it's shut.
      for solid in patches(
        tab,
        lineup,
        place,
        "{taxi} .floor ~ :not(.doorway, .door-light, .door)",
      ) {
        expect not solid.overlaps(doorway) and not solid.overlaps(cabin)
      }

      if place == lineup.fare.answer {
        expect patches(tab, lineup, place, "{taxi} .door")[0].is_near(doorway)
      } else {
        expect number_in(tab, "{taxi} .door", "width") == 0.0
      }
    }
  })
}

// test/strokes.stet checks the style sheets.
test "the markup gives nothing on the street a stroke of its own" {
  tab = open_first_fare()
  expect tab.count(css(".shell, .post")) == 9
  expect tab.count(css(".stage [stroke], .stage [style*='stroke']")) == 0
}

test "wherever the pointer is on a cab, it's that cab which would be picked" {
  set_time_limit(120s)

  // The cabs stand closest together at the tightest margin.
  tab = open_first_fare()
  if each(false, true) {
    play(tab, "1 1 1 1 1 1 1 1 1")
    wait(1s)
  }

  tab.set_reduced_motion(true)
  for place, body in tab.bounding_boxes(css(".paint")) {
    for across in [0.04, 0.12, 0.5, 0.88, 0.96] {
      for down in [0.1, 0.5, 0.9] {
        point_in(tab, body, across, down)
        expect tab.attribute(css(".bay:hover"), "data-place") == "{place}"
      }
    }
  }
}

// How far the case reaches from one side to the other, in whole centimeters.
fn breadth_in_cm(shape: Shape, along: Vector) -> Int {
  mm = [along, -along].sum(
    out => shape.parts.map(part => true_reach(part, out)).max() else panic("a case has parts")
  )
  (mm / 10.0).floor().to_int_clamped()
}

test "every case is described with the length and the width that it's drawn with" {
  instrument = each(Instrument.all)
  lineup = seeded_lineup(instrument, 50, each(0..3))
  shape = lineup.fare.shape
  (long, wide) = (breadth_in_cm(shape, Vector { x: 1.0 }), breadth_in_cm(shape, Vector { y: 1.0 }))
  expect description(lineup)
    .starts_with("The {instrument.title}, about {long} cm long and {wide} cm wide.")
}
