import test_tabs { BrowserTab, css, wait }
import ./playing { challenge_link, fare_on, open_first_fare, play, text_of, timeouts_on }

with test_tabs

// What the first screen says of a kept shift or a link, and its buttons.
fn offer_on(tab: BrowserTab) -> Text { text_of(tab, ".bookmark, .invitation, .panel > button") }

test "a pick counts though the page is reloaded in its film, and the last one leads to the report" {
  set_time_limit(120s)
  tab = open_first_fare()
  tab.press("1")
  wait(1s)
  tab.reload()
  expect offer_on(tab)
    == "Your shift is under way: fare 2 of 10 is next. | Carry on | Play a new shift"
  expect tab.is_focused("Carry on")
  tab.click("Carry on")
  expect text_of(tab, ".progress span") == "Fare 2 of 10 | Margin 9 cm"
  expect fare_on(tab).starts_with("The harp, about 181 cm long")
  play(tab, "4 3 3 4 3 4 1 4")
  wait(1s)
  tab.press("4")
  tab.reload()
  expect text_of(tab, "hgroup h2, .finding")
    == "Hopeful packer | On average, you see 0.9 cm of room that isn't there."
  expect text_of(tab, ".receipt .spot-on dd") == "8 of 10" and timeouts_on(tab) == 0
  expect challenge_link(tab) == "/?shift=5"
  expect text_of(tab, "[data-fare='1'] strong") == "10 cm too small"
  tab.click(css("[data-fare='1']"))
  expect text_of(tab, ".prompt h2, .cab.watched strong, .onward")
    == "Too optimistic. | S | See your report"
}

test "a fare that's left unanswered is one timeout, however often the page is reloaded" {
  set_time_limit(120s)
  tab = open_first_fare()
  play(tab, "2 4 3")
  wait(3s)
  tab.reload()
  tab.reload()
  wait(1m)
  expect tab.count(css(".meter")) == 0
  tab.click("Carry on")
  expect text_of(tab, ".progress span, .meter span") == "Fare 4 of 10 | Margin 7 cm | 8 s"
  expect fare_on(tab).starts_with("The contrabass serpent, about 180 cm long")
  expect fare_on(tab).contains("Cab S: door 67 cm, cabin 120 × 109 cm.")
  play(tab, "1 1 1 1 1 1 1")
  expect timeouts_on(tab) == 1
}
