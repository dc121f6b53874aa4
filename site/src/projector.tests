import test_tabs { BrowserTab, css, open_blank_tab, wait }
import ./playing { click_cab, number_in, open_first_fare, text_of }

with test_tabs

fn case_at(tab: BrowserTab) -> Text { tab.attribute(css(".luggage"), "transform") else "" }

test "nothing gives the verdict away until the case is in, or has jammed" {
  tab = open_first_fare()
  click_cab(tab, each("S", "M"))
  wait(1s)
  tab.press("4")
  expect text_of(tab, ".prompt p") == "Easy does it…"
  expect tab.count(css(".fits, .fails, .spot-on, .hopeful, .details, .controls")) == 0
  wait(4s)
  expect tab.count(css(".bay.fits")) == 2 and tab.count(css(".bay.fails")) == 2
  expect tab.count(css(".spot-on, .hopeful")) == 1
}

test "skipping ahead gives the verdict at once, with the door shut on a case that fits" {
  tab = open_first_fare()
  click_cab(tab, "M")
  expect number_in(tab, ".bay[data-place='1'] .door", "width") == 0.0
  tab.click("Skip ahead")
  expect tab.is_visible("Spot on!") and tab.is_focused("Next fare")
  expect number_in(tab, ".bay[data-place='1'] .door", "width").is_near(850.0, 0.01)
}

test "any other cab can be watched afterward, which leaves the verdict as it was" {
  tab = open_first_fare()
  click_cab(tab, "S")
  tab.click("Skip ahead")
  click_cab(tab, "XL")
  expect text_of(tab, ".details h3") == "Cab XL door 92 cm, cabin 220 × 158 cm"
  expect text_of(tab, ".why")
    == "It turns in without touching a thing, and would still do so if the door and the cabin were 21 cm smaller."
  expect tab.is_visible("Too optimistic.") and tab.count(css(".progress .waiting")) == 9
}

test "a film can be wound back, paused and played again" {
  tab = open_first_fare()
  waiting = case_at(tab)
  click_cab(tab, "M")
  wait(5s)
  loaded = case_at(tab)
  tab.type("Wind the maneuver", "0")
  expect case_at(tab) == waiting and tab.is_visible("Spot on!")
  tab.click("Play")
  wait(2s)
  tab.click("Pause")
  paused = case_at(tab)
  wait(1s)
  expect case_at(tab) == paused and paused != waiting and paused != loaded
  tab.click("Play")
  wait(3s)
  expect case_at(tab) == loaded
  tab.click("Play")
  expect case_at(tab) == waiting
}

test "stepping back or going on in the middle of a film puts an end to it" {
  tab = open_first_fare()
  click_cab(tab, "M")
  tab.click("Skip ahead")
  click_cab(tab, "XL")
  wait(1s)
  tab.click(each("All cabs", "Next fare"))
  waiting = case_at(tab)
  wait(2s)
  expect waiting.starts_with("translate(0.0 0.0)") and case_at(tab) == waiting
}
