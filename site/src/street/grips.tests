// Drags the case about in Chromium, with a mouse and with a finger.
import test_tabs { BoundingBox, BrowserTab, css, wait }
import ../dispatch/docket { Docket }
import ../geometry/position { short_way_round }
import ../hands/piloting { stored_way }
import ../testing/keying { press_all }
import ../testing/opening { open_first_fare, window_sizes }
import ../testing/playing { reveal_on_a_phone, reveal_with, try_cab }
import ../testing/pointing { Hand, hand_on, on_case }
import ../testing/reading { case_at, is_in_view, text_of }
import ./tracing { true_reach }

with test_tabs

test "before the verdict, a drag does nothing" {
  set_time_limit(120s)
  tab = open_first_fare()
  for is_picked in [false, true] {
    if is_picked { tab.press("1") }
    (drawn, box) = (case_at(tab), tab.bounding_box(css(".shell")))
    middle = Vector { x: box.x + box.width / 2.0, y: box.y + box.height / 2.0 }
    Hand { tab, fare: Docket(5).lineup(0).fare, place: 0, floor: box, is_finger: false }.swipe([
      middle,
      middle + Vector { x: 40.0 },
    ])
    expect case_at(tab) == drawn and tab.count(css(".handle")) == 0
  }
}

test "the case follows the pointer in either row, turns about its middle, and each drag is one Undo" {
  set_time_limit(120s)
  (letter, place) = each(("M", 1), ("XL", 3))
  tab = reveal_with("1")
  try_cab(tab, letter)
  hand = hand_on(tab, 0, place)
  start = hand.pose()
  hand.drag_to(-400, -1200)
  dragged = hand.pose()
  expect hand.is_at(-400, -1200) and dragged.cos == start.cos
  hand.turn_to(start.radians() + 2.0)
  expect hand.is_at(-400, -1200)
  expect short_way_round(hand.pose().radians() - start.radians()).is_near(2.0, 0.002)

  // A press that misses the case neither moves it nor ends the try.
  hand.swipe([hand.on_screen(Vector { x: 1200.0, y: 900.0 })])
  for pose in [dragged, start] {
    tab.click("Undo")
    expect hand.pose() == pose
  }
}

test "the bass wedges in a narrow door with both posts marked, backs out, and slides along the side" {
  set_time_limit(120s)
  tab = reveal_with("1")
  try_cab(tab, "L")
  hand = hand_on(tab, 0, 2)
  hand.turn_to(F64(-90).to_radians())

  // The round end's tip is 92 cm from the middle, and the wall's outer face is at y = -5 cm.
  for (x, y) in [(980, 730), (300, 1400)] {
    hand.drag_to(x, y)
    expect 160 <= hand.pose().y + 920 + 50 <= 170
    marks = ["cx", "cy"].map(
      name => [1, 2].map(n => tab.attribute(css(":nth-child({n} of .stop)"), name) else "")
    )
    expect marks[0].sorted() == ["0", "600"] and marks[1] == ["-50", "-50"]
  }

  hand.drag_to(300, -1180)
  expect hand.is_at(300, -1180) and tab.count(css(".stop")) == 0
  hand.turn_to(0.0)
  hand.drag_to(1550, -403)
  hand.drag_to(1750, -203)
  expect hand.is_at(1750, -403) and tab.count(css(".stop")) == 1
}

// Fare 8 is the alphorn, which is the longest case.
fn alphorn_on_a_phone() -> BrowserTab { reveal_on_a_phone("2 4 3 3 4 3 4") }

test "on a phone, a finger alone loads the alphorn, and the page never scrolls" {
  set_time_limit(180s)
  tab = alphorn_on_a_phone()
  try_cab(tab, "XL")
  expect text_of(tab, ".details h3") == "Cab XL door 76 cm, cabin 267 × 156 cm"
  (hand, way) = (hand_on(tab, 7, 3, is_finger: true), stored_way(Docket(5).lineup(7), 3))
  for pose in List.filled_by(way.size / 40, i => way[40 * i]) + [way[way.size - 1]] {
    if tab.count(css(".handle")) == 1 { hand.turn_to(pose.radians()) }
    if tab.count(css(".handle")) == 1 { hand.drag_to(pose.x, pose.y) }
    expect tab.bounding_box(css("main")).y == 0.0
  }

  expect text_of(tab, ".try p") == "You got it in. It doesn't count, because S would have done."
  press_all(tab, ["down", "down"])
  wait(1s)
  expect tab.bounding_box(css("main")).y == 0.0 and tab.is_visible("You got it in.")
}

fn holds(outer: BoundingBox, point: Vector) -> Bool {
  outer.x <= point.x <= outer.x + outer.width and outer.y <= point.y <= outer.y + outer.height
}

// Whether all of the case and its handle are in the picture, with no control over them.
fn sees_it_all(hand: Hand) -> Bool {
  (street, handle) = (hand.tab.bounding_box(css(".street")), hand.tab.bounding_box(css(".knob")))
  case = position(hand.pose())
  extremes = [0.0, 90.0, 180.0, 270.0].map(degrees => {
    out = Vector.at_angle(degrees.to_radians())
    reach =
      hand.fare.shape.parts.map(it => true_reach(it, out.turned_by(Vector.at_angle(-case.radians))))
    hand.on_screen(case.at + out * (reach.max() else panic("a case has parts")))
  })

  corners = [
    Vector { x: handle.x, y: handle.y },
    Vector { x: handle.x + handle.width, y: handle.y + handle.height },
  ]
  (extremes + corners).all(it => holds(street, it))
    and street.y >= 0.0
    and street.y + street.height <= hand.tab.bounding_box(css(".try")).y + 0.5
}

test "wherever a finger takes the alphorn, all of it and its handle are in view" {
  set_time_limit(180s)
  tab = alphorn_on_a_phone()
  (letter, place) = each(("S", 0), ("XL", 3))
  try_cab(tab, letter)
  hand = hand_on(tab, 7, place, is_finger: true)

  // The finger goes to a corner of the screen.
  for (degrees, x, y) in [
    (0, 1, 1), (0, 374, 552), (180, 374, 1), (90, 1, 552), (270, 374, 1), (90, 1, 1),
  ] {
    hand.drag_to(0, -1550)
    hand.turn_to(F64(degrees).to_radians())
    hand.swipe([on_case(hand), Vector { x: F64(x), y: F64(y) }])
    expect sees_it_all(hand) and tab.count(css(".stop")) >= 1
    expect tab.bounding_box(css("main")).y == 0.0
  }
}

test "in any window, a try has the case, its buttons and the way on in view" {
  set_time_limit(120s)
  tab = if each("mouse", "touch") == "mouse" { reveal_with("1") } else { reveal_on_a_phone("") }
  try_cab(tab, "XL")
  for (width, height) in window_sizes {
    tab.resize(width, height)
    press_all(tab, ["down", "up", "down"])
    expect sees_it_all(hand_on(tab, 0, 3)) and not tab.overflows_horizontally(css("html, .try"))
    expect is_in_view(tab, "header, .try, .prompt, .cab, .onward", width, height)
  }
}

test "a second finger doesn't disturb a drag, and an interrupted one is let go" {
  set_time_limit(120s)
  tab = reveal_with("1")
  try_cab(tab, "L")
  hand = hand_on(tab, 0, 2, is_finger: true)
  (from, to) = (on_case(hand), hand.on_screen(Vector { x: 900.0, y: -1200.0 }))
  tab.finger_down(css("main"), from.x, from.y)
  tab.finger_down(css("main"), from.x + 20.0, from.y, finger: 2)
  tab.finger_move(css("main"), from.x - 90.0, from.y, finger: 2)
  tab.finger_up(finger: 2)
  tab.finger_move(css("main"), to.x, to.y)
  expect hand.is_at(900, -1200)
  tab.cancel_touch()
  hand.drag_to(0, -1100)
  expect hand.is_at(0, -1100)
}
