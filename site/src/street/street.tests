// Reads the picture back from the page, and holds it against the fare that was judged.
import test_tabs { BrowserTab, css, wait }
import ../dispatch/shift { Shift }
import ../playing { click_cab, drawn_position, open_first_fare }
import ../rules/vector { Vector }
import ./cast { best_way }

with test_tabs

// Which pose of the way something is drawn at, given its place and angle in the cab's own frame.
fn pose_number(way: [Pose], at: Vector, radians: F64) -> Int? {
  way.find_where(pose => {
    (at - Vector { x: F64(pose.x), y: F64(pose.y) }).length() < 0.2
      and (
        Vector.at_angle(radians) - Vector { x: F64(pose.cos), y: F64(pose.sin) } / 10_000.0
      ).length() < 0.0002
  })
}

fn pose_of_case(tab: BrowserTab, place: Place, way: [Pose]) -> Int? {
  (case, bay) = (drawn_position(tab, ".luggage"), drawn_position(tab, ".bay[data-place='{place}']"))
  pose_number(
    way,
    (case.at - bay.at).turned_by(Vector.at_angle(-bay.radians)),
    case.radians - bay.radians,
  )
}

test "as it's played, the case and its trail are drawn only at poses of the stored way" {
  set_time_limit(120s)
  (place, fare) = (each(0..4), Shift(5).next_lineup().fare)
  way = if fare.offers[place].verdict is :fits(own, _) { own } else { best_way(fare) }
  tab = open_first_fare()
  tab.set_frame_rate(40)
  click_cab(tab, letter(place))
  var seen = List<Int?>()
  for _ in 0..200 {
    wait(25ms)
    if tab.count(css(".trail:not(.faded)")) == 1 { seen.push(pose_of_case(tab, place, way)) }
  }

  numbers = seen.filter_map(it => it)
  expect numbers.size == seen.size and numbers == numbers.sorted() and Set.of(numbers).size >= 5
  if fare.offers[place].fits() {
    expect pose_of_case(tab, place, way) == way.size - 1
    expect drawn_position(tab, ".trail") == drawn_position(tab, ".bay[data-place='{place}']")
    shadow = drawn_position(tab, ".trail > :last-child")
    expect pose_number(way, shadow.at, shadow.radians) is not none
  }
}
