// Backing a case out to the pavement, after taking over from a film.
import test_tabs { BrowserTab, css, wait }
import ./dispatch/docket { Docket, ShiftNumber }
import ./rules/fare { Place }
import ./rules/shape { Pose }
import ./rules/way { is_outside }
import ./testing/opening { open_muted }
import ./testing/playing { answer }
import ./testing/pointing { hand_on }
import ./testing/reading { pose_on_page, text_of }

// Takes over just where fare 1's bass has jammed.
fn take_over_jam(shift: ShiftNumber, place: Place) -> BrowserTab {
  tab = open_muted("/?shift={shift}")
  tab.click("Hail a cab")
  answer(tab, "{place + 1}")
  tab.type("Wind the maneuver", "600")
  jammed = pose_on_page(tab, place)
  expect tab.count(css(".jolted")) == 1
  tab.click("Try it yourself")
  expect pose_on_page(tab, place) == jammed
  tab
}

test "a bass that has jammed in a narrow door backs straight out, a centimeter a press"
    with test_tabs {
  (shift, place, key) =
    each((1057, 0, "down"), (1443, 0, "down"), (1688, 1, "down"), (1112, 3, "up"), (1346, 2, "up"))

  tab = take_over_jam(shift, place)
  jammed = pose_on_page(tab, place)
  for presses in 1..=20 {
    tab.press(key)
    expect pose_on_page(tab, place) == Pose { ..jammed, y: jammed.y - 10 * presses }
    expect tab.count(css(".stop")) == 0
  }

  expect is_outside(Docket(shift).lineup(0).fare.shape, pose_on_page(tab, place))
}

test "a drag straight away from the door backs it out too" with test_tabs {
  set_time_limit(120s)
  tab = take_over_jam(1057, 0)
  expect text_of(tab, ".details h3") == "Cab S door 58 cm, cabin 170 × 133 cm"
  hand = hand_on(tab, 0, 0, shift: 1057)
  jammed = hand.pose()
  hand.drag_to(jammed.x, jammed.y - 200)
  expect hand.is_at(jammed.x, jammed.y - 200) and tab.count(css(".stop")) == 0
  expect is_outside(hand.fare.shape, hand.pose())
}
