// Clicks and taps in the street's picture, during a try and after it.
import test_tabs { BrowserTab, css, wait }
import ../dispatch/docket { Docket }
import ../hands/piloting { stored_way }
import ../playing { number_in, pose_on_page, reveal_on_a_phone, text_of, try_cab }

with test_tabs

fn tap_at(tab: BrowserTab, x: F64, y: F64) {
  tab.finger_down(css("main"), x, y)
  tab.finger_up()
}

fn watched(tab: BrowserTab) -> Text { text_of(tab, ".cab.watched strong") }

test "a tap that sets off the push doesn't choose the cab that comes under the finger" {
  set_time_limit(180s)
  tab = reveal_on_a_phone("2 4 3 3 4 3 4 1 4")
  tab.resize(568, 280)
  tab.set_reduced_motion(each(false, true))
  tab.press("2")
  tab.type("Wind the maneuver", "810")
  tab.click("Try it yourself")
  wait(1s)
  tap_at(tab, 54.0, 38.0)
  wait(2s)
  expect watched(tab) == "M"
  expect text_of(tab, ".try p > *")
    == "You got it in. | It doesn't count, because you took over from the film."
  expect number_in(tab, ".bay[data-place='1'] .door", "width").is_near(730.0, 0.01)

  // The cab's own film would begin where the musician waits.
  tab.click("Play")
  (drawn, first) = (pose_on_page(tab, 1), stored_way(Docket(5).lineup(9), 1)[0])
  expect (drawn.x, drawn.y) == (first.x, first.y) and tab.is_visible("You got it in.")
}

test "a tap on another cab or on the light from its door leaves a try alone, but its button ends it" {
  set_time_limit(120s)
  tab = reveal_on_a_phone("")
  try_cab(tab, "M")
  wait(1s)
  start = pose_on_page(tab, 1)
  tab.press("up")
  (moved, s) = (pose_on_page(tab, 1), tab.bounding_box(css(".bay[data-place='0'] .paint")))
  for (x, y) in [(187.0, 250.0), (s.x + s.width - 8.0, s.y + s.height / 2.0)] {
    tap_at(tab, x, y)
    wait(1s)
    expect watched(tab) == "M" and pose_on_page(tab, 1) == moved
  }

  tab.tap("Undo")
  expect pose_on_page(tab, 1) == start and moved != start
  tab.tap(css(".cab:nth-child(4)"))
  expect watched(tab) == "XL" and tab.count(css(".try")) == 0 and tab.is_visible("Pause")
}
