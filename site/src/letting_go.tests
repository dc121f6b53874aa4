// The musician's last push, on the page.
import test_tabs { BoundingBox, BrowserTab, css, role, wait }
import ./dispatch/docket { Docket }
import ./geometry/position { position, short_way_round }
import ./geometry/shape { Pose }
import ./geometry/vector { Vector }
import ./hands/piloting { sticks_out, stored_way, way_to_doorway }
import ./rules/fare { Place }
import ./testing/keying { press_all }
import ./testing/opening { open_first_fare, open_muted, window_sizes }
import ./testing/playing { answer, play, reveal_on_a_phone, reveal_with, take_over_at, try_cab }
import ./testing/pointing { Hand, goes_in, hand_on, on_case, out, stays }
import ./testing/reading { case_at, counted, is_in_view, number_in, said, text_of }
import ./words { letter }

with test_tabs

const too_small = "No push will do it. This cab is too small."
const wrong_slant = "It won't go in from there. Back it out and try another slant."

fn shut(hand: Hand) -> F64 {
  number_in(hand.tab, ".bay[data-place='{hand.place}'] .door", "width")
}

fn on_handle(hand: Hand) -> Vector {
  box = hand.tab.bounding_box(css(".knob"))
  Vector { x: box.x + box.width / 2.0, y: box.y + box.height / 2.0 }
}

// Takes the case from the pavement to the end of a way, and keeps hold of it there.
fn bring(hand: Hand, way: [Pose]) {
  (last, early) = (way[way.size - 1], way.filter(it => sticks_out(hand.fare.shape, it) > 100))
  for i in reverse 0..early.size by 50 {
    pose = early[early.size - 1 - i]
    hand.turn_to(pose.radians())
    hand.drag_to(pose.x, pose.y)
  }

  hand.drag_to(last.x, early[early.size - 1].y)
  hand.turn_to(last.radians())
  hand.hold([on_case(hand), hand.on_screen(position(last).at)])
}

// Holds fare 1's bass in cab M, with its neck this far out.
fn bass_held(tab: BrowserTab, neck: Int, is_finger: Bool = false) -> Hand {
  try_cab(tab, "M")
  hand = hand_on(tab, 0, 1, is_finger: is_finger)
  bring(hand, way_to_doorway(Docket(5).lineup(0), 35.0, 830, neck))
  expect out(hand) == neck and hand.is_at(830, hand.pose().y)
  hand
}

test "a bass that's held stays, and once it's let go it eases in, and ends the player's own film" {
  set_time_limit(180s)
  hand = bass_held(reveal_with("1"), 30)
  (tab, left) = (hand.tab, hand.pose())
  expect stays(hand)
  tab.set_frame_rate(60)
  hand.lift()
  var seen = [out(hand)].list()
  for _ in 0..10 {
    // A frame may pass between two looks, so their order matters.
    if said(tab) != "" or shut(hand) > 0.0 { expect out(hand) == 0 }
    if shut(hand) > 0.0 { expect said(tab) == counted }
    wait(50ms)
    seen.push(out(hand))
  }

  expect seen == seen.sorted().reversed() and seen.last() == 0
  expect seen.count(it => 0 < it < 30) >= 4
  wait(1s)
  expect shut(hand).is_near(850.0, 0.01) and said(tab) == counted

  // The replay comes from the pavement, and goes through where the bass was let go.
  tab.click("Play")
  expect hand.pose().y == -1181
  var pushed = List<Int>()
  while tab.is_visible("Pause") {
    wait(50ms)
    if hand.pose().x == left.x and hand.pose().y >= left.y { pushed.push(out(hand)) }
    expect said(tab) == counted
  }

  expect pushed.count(it => 0 < it < 30) >= 4 and hand.pose() == Pose { ..left, y: left.y + 30 }
  tab.type("Wind the maneuver", "845")
  expect 0 < out(hand) < 30 and shut(hand) == 0.0
}

test "exactly 5 cm is near enough for a click, and keys never set the push off" {
  set_time_limit(180s)
  hand = bass_held(reveal_with("1"), 60)
  hand.lift()
  expect stays(hand)
  press_all(hand.tab, List<Text>.filled(9, "shift+up"))
  hand.swipe([on_case(hand)])
  expect stays(hand) and out(hand) == 51
  hand.tab.press("shift+up")
  hand.tab.right_click(css(".body"))
  expect stays(hand) and out(hand) == 50
  hand.swipe([on_case(hand)])
  expect goes_in(hand) and said(hand.tab) == counted
}

fn bass_held_in_fare_10(place: Place, slant: F64, x: Int) -> Hand {
  tab = reveal_on_a_phone("2 4 3 3 4 3 4 1 4")
  try_cab(tab, letter(place))
  hand = hand_on(tab, 9, place, is_finger: true)
  bring(hand, way_to_doorway(Docket(5).lineup(9), slant, x, 30))
  hand
}

test "on a small phone, a bass that has met the far wall is turned in, from the case or its handle" {
  set_time_limit(180s)
  hand = bass_held_in_fare_10(1, 33.0, 800)
  (tab, left, picture) = (hand.tab, hand.pose(), hand.tab.bounding_box(css(".street")))
  expect out(hand) == 38
  expect tab.has_text(css(".try p"), "Let go within 5 cm for a last push.")
  expect is_in_view(tab, "header, .try, .try button, .onward", 375, 553)

  if each("case", "handle") == "handle" {
    tab.cancel_touch()
    hand.hold([on_handle(hand)])
    expect stays(hand)
  }

  hand.lift()
  expect goes_in(hand) and said(tab) == counted and tab.is_visible("See your report")
  expect 1.85 <= short_way_round(left.radians() - hand.pose().radians()).to_degrees() <= 2.5
  expect tab.bounding_box(css(".street")) == picture
}

test "in a cab that's labeled impossible, a bass that's let go within 5 cm stays, and it's said why" {
  set_time_limit(180s)
  hand = bass_held_in_fare_10(0, 32.5, 781)
  (tab, picture) = (hand.tab, hand.tab.bounding_box(css(".street")))
  expect out(hand) == 48 and stays(hand)
  hand.lift()
  expect stays(hand, saying: too_small) and tab.count(css(".stop")) >= 1
  expect tab.texts(role(:status)).has(too_small)
  expect tab.bounding_box(css(".street")) == picture and tab.is_visible("See your report")
  expect is_in_view(tab, "header, .try, .try button, .onward", 375, 553)
  tab.press("down")
  expect stays(hand) and out(hand) == 58
  hand.swipe([on_case(hand)])
  expect stays(hand) and out(hand) == 58
  expect tab.has_text(css(".try p"), "Let go within 5 cm for a last push.")
}

test "why no push came is said at each letting go, until the case moves or the try starts again" {
  set_time_limit(180s)
  hand = bass_held_in_fare_10(0, 32.5, 781)
  tab = hand.tab
  tab.cancel_touch()
  expect stays(hand)
  hand.swipe([on_handle(hand)])
  expect stays(hand, saying: too_small)

  // Neither a key that's blocked nor taking hold moves the case.
  tab.press("up")
  hand.hold([on_case(hand)])
  expect stays(hand, saying: too_small) and out(hand) == 48
  hand.lift()
  for (away, out_then) in [(2, 50), (3, 51)] {
    press_all(tab, List<Text>.filled(away, "shift+down"))
    expect stays(hand) and out(hand) == out_then
    hand.swipe([on_case(hand)])
    expect stays(hand, saying: if out_then <= 50 { too_small } else { "" })
    for _ in 0..away { tab.click("Undo") }
    expect stays(hand) and out(hand) == 48
  }

  hand.swipe([on_case(hand)])
  expect stays(hand, saying: too_small)
  if each("start again", "end") == "end" { try_cab(tab, "S") } else { tab.click("Start again") }
  expect stays(hand)
}

test "in any window, saying why no push came doesn't move the picture or the buttons" {
  set_time_limit(180s)
  hand = bass_held_in_fare_10(0, 32.5, 781)
  (tab, parts) = (hand.tab, css(".street, .try, .try button, .onward"))
  var laid_out = List<List<BoundingBox>>()
  hand.lift()
  for is_said in [true, false] {
    for i, (width, height) in window_sizes {
      tab.resize(width, height)
      expect said(tab) == (if is_said { too_small } else { "" })
      if is_said { laid_out.push(tab.bounding_boxes(parts)) }
      expect tab.bounding_boxes(parts) == laid_out[i]
      expect not tab.overflows_horizontally(css("html, .try"))
    }

    tab.press("down")
  }
}

test "in a cab that fits, a saxophone that's let go on the wrong slant stays, and it's said why" {
  set_time_limit(180s)
  tab = open_muted("/?shift=12")
  tab.click("Hail a cab")
  play(tab, "1")
  answer(tab, "4")
  try_cab(tab, "XL")
  expect text_of(tab, ".details h3") == "Cab XL door 118 cm, cabin 181 × 154 cm"
  hand = hand_on(tab, 1, 3, shift: 12)

  // It only gets through the door at a steeper slant.
  hand.turn_to(F64(-62).to_radians())
  for (x, y) in [(800, -900), (601, 730)] { hand.drag_to(x, y) }
  for _ in 0..5 {
    tab.press("e")
    hand.drag_to(601, 768)
  }

  expect hand.is_at(601, 768) and out(hand) == 45
  expect hand.pose().radians().to_degrees().is_near(-57.0, 0.05)
  expect stays(hand, saying: wrong_slant) and tab.texts(role(:status)).has(wrong_slant)
}

test "a load that the musician finishes doesn't count in a larger cab" {
  set_time_limit(180s)
  tab = reveal_on_a_phone("2 4 3 3 4 3 4")
  try_cab(tab, "XL")
  hand = hand_on(tab, 7, 3, is_finger: true)
  bring(
    hand,
    stored_way(Docket(5).lineup(7), 3).filter(it => sticks_out(hand.fare.shape, it) >= 30),
  )
  expect 30 <= out(hand) <= 35
  hand.lift()
  expect goes_in(hand)
    and said(tab) == "You got it in. | It doesn't count, because S would have done."
}

test "a load that the musician finishes doesn't count in a fare that timed out" {
  set_time_limit(180s)
  tab = open_first_fare()
  wait(9s)
  hand = bass_held(tab, 30)
  hand.lift()
  expect goes_in(hand)
    and said(tab) == "You got it in. | It doesn't count, because this fare timed out."
}

test "reloading or going on during the push doesn't lose the load" {
  set_time_limit(180s)
  hand = bass_held(reveal_with("2"), 30)
  tab = hand.tab
  hand.lift()
  wait(100ms)
  expect out(hand) > 0
  if each("reload", "go on") == "reload" {
    tab.reload()
    tab.click("Carry on")
  } else {
    tab.click("Next fare")
  }

  wait(1s)
  expect tab.is_visible("Will the harp fit?") and tab.count(css(".try")) == 0
  expect case_at(tab).starts_with("translate(0.0 0.0)")
  play(tab, "4 3 3 4 3 4 1 4 2")
  expect tab.texts(css(".receipt div", showing: "by hand")) == ["Loaded by hand 1 of 10"]
  expect tab.count(css("[data-fare='1'] .by-hand")) == 1
}

test "an interrupted touch and Undo don't set the push off, and with less motion a tap is instant" {
  set_time_limit(180s)
  hand = bass_held(reveal_on_a_phone(""), 30, is_finger: true)
  tab = hand.tab
  tab.cancel_touch()
  expect stays(hand)
  tab.press("down")
  expect stays(hand) and out(hand) == 40
  tab.click("Undo")
  expect stays(hand) and out(hand) == 30
  is_still = each(false, true)
  tab.set_reduced_motion(is_still)
  hand.swipe([on_case(hand)])
  expect (out(hand), shut(hand)) == (if is_still { (0, 850.0) } else { (30, 0.0) })
  expect said(tab) == (if is_still { counted } else { "" })
  expect goes_in(hand) and said(tab) == counted
}

test "Undo takes the case out of the player's hand, so releasing the button isn't letting go" {
  set_time_limit(120s)
  tab = reveal_with("2")
  take_over_at(tab, 770)
  hand = hand_on(tab, 0, 1)
  tab.press("down")
  expect out(hand) == 39
  hand.hold([on_case(hand)])
  tab.press_in("Undo", "enter")
  hand.lift()
  expect stays(hand) and out(hand) == 29
  expect tab.has_text(css(".try p"), "Let go within 5 cm for a last push.")
  hand.swipe([on_case(hand)])
  expect goes_in(hand) and tab.is_visible("You got it in.")
}

test "the case stays for as long as a second finger is on it or its handle" {
  set_time_limit(180s)
  hand = bass_held(reveal_on_a_phone(""), 30, is_finger: true)
  tab = hand.tab
  for spot in [on_case(hand) + Vector { x: 8.0 }, on_handle(hand)] {
    tab.finger_down(css("main"), spot.x, spot.y, finger: 2)
    tab.finger_up(finger: 2)
    expect stays(hand)
  }

  tab.finger_down(css("main"), on_handle(hand).x, on_handle(hand).y, finger: 2)
  tab.finger_up()
  expect stays(hand)
  tab.finger_up(finger: 2)
  expect goes_in(hand) and said(tab) == counted
}
