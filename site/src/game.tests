import random { Rng }
import test_tabs { BrowserTab, css, wait }
import ./playing {
  challenge_link, fare_on, open_first_fare, open_muted, play, text_of, timeouts_on,
}
import ./words { letter }

with test_tabs

// What the first screen says of a kept shift or a link, and its buttons.
fn offer_on(tab: BrowserTab) -> Text { text_of(tab, ".bookmark, .invitation, .panel > button") }

test "a pick counts though the page is reloaded in its film, and the last one leads to the report" {
  set_time_limit(120s)
  tab = open_first_fare()
  tab.press("1")
  wait(1s)
  tab.reload()
  expect offer_on(tab)
    == "Your shift is under way: fare 2 of 10 is next. | Carry on | Play a new shift"
  expect tab.is_focused("Carry on")
  tab.click("Carry on")
  expect text_of(tab, ".progress span") == "Fare 2 of 10 | Margin 9 cm"
  expect fare_on(tab).starts_with("The harp, about 181 cm long")
  play(tab, "4 3 3 4 3 4 1 4")
  wait(1s)
  tab.press("4")
  tab.reload()
  expect text_of(tab, "hgroup h2, .finding")
    == "Hopeful packer | On average, you see 0.9 cm of room that isn't there."
  expect text_of(tab, ".receipt .spot-on dd") == "8 of 10" and timeouts_on(tab) == 0
  expect challenge_link(tab) == "/?shift=5"
  expect text_of(tab, "[data-fare='1'] strong") == "10 cm too small"
  tab.click(css("[data-fare='1']"))
  expect text_of(tab, ".prompt h2, .cab.watched strong, .onward")
    == "Too optimistic. | S | See your report"
}

test "a fare that's left unanswered is one timeout, however often the page is reloaded" {
  set_time_limit(120s)
  tab = open_first_fare()
  play(tab, "2 4 3")
  wait(3s)
  tab.reload()
  tab.reload()
  wait(1m)
  expect tab.count(css(".meter")) == 0
  tab.click("Carry on")
  expect text_of(tab, ".progress span, .meter span") == "Fare 4 of 10 | Margin 7 cm | 8 s"
  expect fare_on(tab).starts_with("The contrabass serpent, about 180 cm long")
  expect fare_on(tab).contains("Cab S: door 67 cm, cabin 120 × 109 cm.")
  play(tab, "1 1 1 1 1 1 1")
  expect timeouts_on(tab) == 1
}

// Leaves the page, and comes back to it in one of the ways that a player might.
fn come_back(tab: BrowserTab, link: Str, edit rng: Rng) -> BrowserTab {
  if rng.chance(0.5) {
    tab.reload()
    return tab
  }

  tab.close()
  open_muted(if rng.chance(0.5) { link } else { "/" })
}

test "wherever a shift is left, no answer is lost or changed, and no fare is asked twice" {
  set_time_limit(120s)
  var rng = random.new(each(0..4))
  link = "/?shift={rng.below(1_000_000)}{if rng.chance(0.5) { ".1".repeat(10) } else { "" }}"
  var tab = open_muted(link)
  tab.click("Hail a cab")
  var seen = List<Text>(), answers = List<(Text, Text)>()
  while answers.size < 10 {
    expect text_of(tab, ".count, .meter span") == "Fare {answers.size + 1} of 10 | 8 s"
    fare = fare_on(tab)
    expect not seen.has(fare)
    seen.push(fare)

    // It's left as the cabs pull up, on the meter, after a timeout, in the film or at the verdict.
    stage = rng.below(6)
    wait([0s, 3s, 10s, 1s, 1s, 1s][stage])
    if stage >= 3 {
      place = rng.below(4)
      tab.press("{place + 1}")
      answers.push((fare, letter(place)))
    }

    if stage >= 4 { tab.click("Skip ahead") }
    if stage == 5 {
      tab.click(css(".onward"))
      continue
    }

    for _ in 0..=rng.below(2) { tab = come_back(tab, link, edit rng) }
    if answers.size < 10 { tab.click("Carry on") }
  }

  (report, challenge) = (text_of(tab, ".report, .receipt"), challenge_link(tab))
  tab = come_back(tab, link, edit rng)
  expect text_of(tab, ".report, .receipt") == report and challenge_link(tab) == challenge
  expect timeouts_on(tab) == seen.size - 10
  for index, answer in answers {
    tab.click(css("[data-fare='{index + 1}']"))
    expect (fare_on(tab), text_of(tab, ".cab.watched strong")) == answer
    tab.click("See your report")
  }
}
