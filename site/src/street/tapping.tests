// Clicks and taps in the street's picture, during a try and after it.
import random
import test_tabs { BrowserTab, css, wait }
import ../dispatch/docket { Docket }
import ../geometry/vector { Vector }
import ../hands/piloting { stored_way }
import ../testing/keying { press_all }
import ../testing/opening { window_sizes }
import ../testing/playing { reveal_on_a_phone, reveal_with, take_over_at, try_cab }
import ../testing/pointing { Hand, hand_on, on_case }
import ../testing/reading { case_at, number_in, pose_on_page, said, text_of, watched }

with test_tabs

fn tap_at(tab: BrowserTab, x: F64, y: F64) {
  tab.finger_down(css("main"), x, y)
  tab.finger_up()
}

test "a tap that sets off the push doesn't choose the cab that comes under the finger" {
  set_time_limit(180s)
  tab = reveal_on_a_phone("2 4 3 3 4 3 4 1 4")
  tab.resize(568, 280)
  tab.set_reduced_motion(each(false, true))
  tab.press("2")
  take_over_at(tab, 810)
  wait(1s)
  tap_at(tab, 54.0, 38.0)
  wait(2s)
  expect watched(tab) == "M"
  expect said(tab) == "You got it in. | It doesn't count, because you took over from the film."
  expect number_in(tab, ".bay[data-place='1'] .door", "width").is_near(730.0, 0.01)

  // The cab's own film would begin where the musician waits.
  tab.click("Play")
  (drawn, first) = (pose_on_page(tab, 1), stored_way(Docket(5).lineup(9), 1)[0])
  expect (drawn.x, drawn.y) == (first.x, first.y) and tab.is_visible("You got it in.")
}

test "a tap on another cab or on the light from its door leaves a try alone, but its button ends it" {
  set_time_limit(120s)
  tab = reveal_on_a_phone("")
  try_cab(tab, "M")
  wait(1s)
  start = pose_on_page(tab, 1)
  tab.press("up")
  (moved, s) = (pose_on_page(tab, 1), tab.bounding_box(css(".bay[data-place='0'] .paint")))
  for (x, y) in [(187.0, 250.0), (s.x + s.width - 8.0, s.y + s.height / 2.0)] {
    tap_at(tab, x, y)
    wait(1s)
    expect watched(tab) == "M" and pose_on_page(tab, 1) == moved
  }

  tab.tap("Undo")
  expect pose_on_page(tab, 1) == start and moved != start
  tab.tap(css(".cab:nth-child(4)"))
  expect watched(tab) == "XL" and tab.count(css(".try")) == 0 and tab.is_visible("Pause")
}

// Fare 1's bass is then 2.9 cm out of M.
fn take_over_near_the_end(tab: BrowserTab, is_finger: Bool) -> Hand {
  tab.press("2")
  take_over_at(tab, 770)
  hand_on(tab, 0, 1, is_finger: is_finger)
}

test "in any window, a tap anywhere in the picture leaves the try going on, or gets the case in" {
  set_time_limit(240s)
  tab = reveal_on_a_phone("")
  tab.set_reduced_motion(each(false, true))
  var rng = random.new(0)
  for (width, height) in window_sizes {
    tab.resize(width, height)
    _ = take_over_near_the_end(tab, true)

    // The taps go on until one lands on the case. If none does, the last is on its handle.
    for target in List<Text>.filled(6, ".street") + [".knob"] {
      if tab.count(css(".knob")) == 0 { break }
      box = tab.bounding_box(css(target))
      (across, down) = (0.1 + 0.8 * rng.float(), 0.1 + 0.8 * rng.float())
      tap_at(tab, box.x + box.width * across, box.y + box.height * down)
      wait(500ms)
      expect watched(tab) == "M" and tab.count(css(".try")) == 1
    }

    expect text_of(tab, ".try strong") == "You got it in."
  }
}

// The middle of as much of this part of a cab as is in the picture.
fn middle_in_picture(tab: BrowserTab, part: Str, place: Int) -> Vector {
  (cab, street) = (tab.bounding_boxes(css(part))[place], tab.bounding_box(css(".street")))
  Vector {
    x: max(cab.x, street.x) + min(cab.x + cab.width, street.x + street.width),
    y: max(cab.y, street.y) + min(cab.y + cab.height, street.y + street.height),
  } / 2.0
}

type Move = nothing | let_go | keys_in | watch_film | pause_film | linger | start_again

fn make(hand: Hand, move: Move) {
  match move {
    :nothing => {}
    :let_go => hand.swipe([on_case(hand)])
    :keys_in => press_all(hand.tab, ["up", "up", "up"])
    :watch_film => hand.tab.press("2")
    :pause_film => hand.tab.press_in("Pause", "enter")
    :linger => wait(1s)
    :start_again => hand.tab.press_in("Try it yourself", "enter")
  }
}

test "a press on another cab chooses it just when no try was under way at its start or its end" {
  set_time_limit(240s)
  (tab, is_finger) = (reveal_on_a_phone(""), each(false, true))
  tab.resize(1280, 530)  // This is wide enough to show S beside a film of M.

  // What's done before the press, what's done while it's held, and whether it then chooses.
  timings: List<(List<Move>, Move, Bool)> = [
    ([], :nothing, false),
    ([], :keys_in, false),
    ([], :watch_film, false),
    ([:let_go], :nothing, false),
    ([:let_go], :linger, false),
    ([:keys_in], :start_again, false),
    ([:keys_in], :nothing, true),
    ([:let_go, :linger], :nothing, true),
    ([:let_go, :pause_film], :nothing, true),
    ([:let_go, :watch_film, :linger], :nothing, true),
  ]

  for (before, during, chooses) in timings {
    hand = take_over_near_the_end(tab, is_finger)
    for move in before { make(hand, move) }
    hand.hold([middle_in_picture(tab, ".paint", 0)])
    make(hand, during)
    hand.lift()
    expect (before, during, watched(tab)) == (before, during, if chooses { "S" } else { "M" })
  }
}

fn click_floor(tab: BrowserTab, place: Int) {
  spot = middle_in_picture(tab, ".floor", place)
  tab.point_at(css("main"), spot.x, spot.y)
  expect tab.attribute(css(".bay:hover"), "data-place") == "{place}"
  tab.pointer_down()
  tab.pointer_up()
}

test "once the case is in, a click on the loaded cab does nothing, and one on another chooses it" {
  set_time_limit(120s)
  tab = reveal_with("2")
  tab.resize(1280, 530)
  take_over_at(tab, 770)
  hand = hand_on(tab, 0, 1)
  expect text_of(tab, ".bay.ignored .sign") == "S | M | L | XL"
  hand.swipe([on_case(hand)])
  wait(2s)
  expect number_in(tab, ".bay[data-place='1'] .door", "width").is_near(850.0, 0.01)
  expect text_of(tab, ".bay.ignored .sign") == "M"
  (shown, loaded) = (tab.screen(), case_at(tab))
  click_floor(tab, 1)
  wait(1s)
  expect tab.screen() == shown and case_at(tab) == loaded and tab.is_visible("You got it in.")
  click_floor(tab, 0)
  expect tab.count(css(".try, .ignored")) == 0 and watched(tab) == "S" and tab.is_visible("Pause")
}

test "All cabs ends a try that's loaded and keeps the verdict, and that cab can be clicked again" {
  set_time_limit(120s)
  tab = reveal_with("2")
  take_over_at(tab, 770)
  press_all(tab, ["up", "up", "up"])
  expect tab.is_visible("You got it in.")
  tab.click("All cabs")
  expect tab.count(css(".try, .controls")) == 0 and text_of(tab, ".prompt h2") == "Spot on!"
  wait(1s)
  tab.click(css(".bay[data-place='1'] .floor"))
  expect watched(tab) == "M" and tab.is_visible("Pause") and tab.count(css(".try")) == 0
}
