import test_tabs { BrowserTab, css, wait }
import ./geometry/vector { Vector }
import ./testing/opening { open_first_fare }
import ./testing/playing { click_cab, reveal_by_button }
import ./testing/reading { case_at, drawn_position, number_in, text_of }

with test_tabs

test "nothing gives the verdict away until the case is in, or has jammed" {
  tab = open_first_fare()
  click_cab(tab, each("S", "M"))
  wait(1s)
  tab.press("4")
  expect text_of(tab, ".prompt p") == "Easy does it…"
  expect tab.count(css(".fits, .fails, .spot-on, .hopeful, .details, .controls")) == 0
  wait(4s)
  expect tab.count(css(".bay.fits")) == 2 and tab.count(css(".bay.fails")) == 2
  expect tab.count(css(".spot-on, .hopeful")) == 1 and tab.is_focused("Next fare")
}

test "skipping ahead gives the verdict at once, with the door shut on a case that fits" {
  tab = open_first_fare()
  click_cab(tab, "M")
  expect number_in(tab, ".bay[data-place='1'] .door", "width") == 0.0
  tab.click("Skip ahead")
  expect tab.is_visible("Spot on!") and tab.is_focused("Next fare")
  expect number_in(tab, ".bay[data-place='1'] .door", "width").is_near(850.0, 0.01)
}

test "any other cab can be watched afterward, which leaves the verdict as it was" {
  tab = reveal_by_button("S")
  click_cab(tab, "XL")
  expect text_of(tab, ".details h3") == "Cab XL door 92 cm, cabin 220 × 158 cm"
  expect text_of(tab, ".why")
    == "It turns in without touching a thing, with at least 21 cm to spare: it would still do so if the door and the cabin were that much smaller."
  expect tab.is_visible("Too optimistic.") and tab.count(css(".progress .waiting")) == 9
}

test "the sentence under a cab gives its spare room as a least value, and its button doesn't" {
  tab = reveal_by_button("M")
  expect text_of(tab, ".details h3") == "Cab M door 85 cm, cabin 172 × 134 cm"
  expect text_of(tab, ".why")
    == "It turns in without touching a thing, with at least 10 cm to spare: it would still do so if the door and the cabin were that much smaller."
  expect text_of(tab, ".cab.watched small") == "Fits, 10 cm spare"
}

test "a film can be wound back, paused and played again" {
  tab = open_first_fare()
  waiting = case_at(tab)
  click_cab(tab, "M")
  wait(5s)
  loaded = case_at(tab)
  tab.type("Wind the maneuver", "0")
  expect case_at(tab) == waiting and tab.is_visible("Spot on!")
  tab.click("Play")
  wait(2s)
  tab.click("Pause")
  paused = case_at(tab)
  wait(1s)
  expect case_at(tab) == paused and paused != waiting and paused != loaded
  tab.click("Play")
  wait(3s)
  expect case_at(tab) == loaded
  tab.click("Play")
  expect case_at(tab) == waiting
}

test "stepping back or going on in the middle of a film puts an end to it" {
  tab = reveal_by_button("M")
  click_cab(tab, "XL")
  wait(1s)
  tab.click(each("All cabs", "Next fare"))
  waiting = case_at(tab)
  wait(2s)
  expect waiting.starts_with("translate(0.0 0.0)") and case_at(tab) == waiting
}

test "a door that's too narrow is measured against a circle of the case" {
  tab = open_first_fare()
  click_cab(tab, "L")
  expect tab.count(css(".tapes")) == 0
  wait(6s)
  expect text_of(tab, ".tape") == "door 60 cm | case 70 cm"
  expect tab.attribute(css(".has .line"), "d") == "M 0 0 V -140 H 600 V 0"
  expect tab.attribute(css(".needs .line"), "d") == "M 0 0 V 140 H 700 V 0"
  expect text_of(tab, ".why")
    == "A solid circle of the case is 70 cm across, and the door is 60 cm. No turning makes a circle narrower."
}

test "a cabin that's too small is measured from corner to corner" {
  // The ends' radii are 35 and 9.5 cm, which leaves 103.5 by 77.5 for their centers. That has a
  // diagonal of 129.3 cm, and with the ends it comes to 173.8.
  tab = reveal_by_button("S")
  expect text_of(tab, ".tape") == "cabin 174 cm | case 184 cm"

  // This cab is drawn upside down, so its figures have to be turned back.
  expect tab.count(css(".tape > g[transform$='rotate(180)']")) == 2
  expect text_of(tab, ".why")
    == "The case is 184 cm from end to end. Even from corner to corner, the cabin has only 174 cm for ends that round."
}

test "a harp is measured by its triangle" {
  // Its third corner is 66 cm from its longest side, and it has 13 cm of padding all round.
  tab = reveal_by_button("M")
  tab.click("Next fare")
  wait(1s)
  click_cab(tab, "L")
  tab.click("Skip ahead")
  expect text_of(tab, ".tape") == "door 83 cm | case 92 cm"
  expect text_of(tab, ".why")
    == "A solid triangle of the case is 92 cm across at its very narrowest, and the door is 83 cm."
}

test "someone who has asked for less motion gets the end of the film at once" {
  tab = open_first_fare()
  tab.set_reduced_motion(true)
  click_cab(tab, "L")
  expect tab.is_visible("Too optimistic.") and tab.count(css(".tapes")) == 1
}

test "the case is drawn inside the cabin that takes it, and across the wall of one that doesn't" {
  set_time_limit(120s)
  (letter, place, fits) = each(("S", 0, false), ("M", 1, true), ("XL", 3, true))
  tab = reveal_by_button(letter)
  wait(2s)
  expect is_drawn_inside(tab, place) == fits
}

// Whether both round ends of the bass are within the floor, as the page has drawn them.
fn is_drawn_inside(tab: BrowserTab, place: Int) -> Bool {
  bay = ".bay[data-place='{place}']"
  (case, cab) = (drawn_position(tab, ".luggage"), drawn_position(tab, bay))
  (length, depth) =
    (number_in(tab, "{bay} .floor", "width"), number_in(tab, "{bay} .floor", "height"))
  [(-570.0, 350.0), (826.0, 95.0)].all(((x, radius)) => {
    at = (case.apply(Vector { x }) - cab.at).turned_by(Vector.at_angle(-cab.radians))
    radius <= at.x <= length - radius and radius <= at.y <= depth - radius
  })
}
