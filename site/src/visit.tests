// What a visit opens on, after a reload, a link or another tab's save.
import random { Rng }
import test_tabs { BrowserTab, css, role, wait }
import ./testing/opening { open_first_fare, open_muted, open_shift }
import ./testing/playing { answer, play, run_out }
import ./testing/reading {
  answers_on, challenge_link, fare_on, offer_on, text_of, timeouts_on, under_way,
}
import ./words { letter }

with test_tabs

test "a pick counts though the page is reloaded in its film, and the last one leads to the report" {
  set_time_limit(120s)
  tab = open_first_fare()
  tab.press("1")
  wait(1s)
  tab.reload()
  expect offer_on(tab)
    == "Your shift is under way. Fare 2 of 10 is next. | Carry on | Play a new shift"
  expect tab.is_focused("Carry on")
  tab.click("Carry on")
  expect text_of(tab, ".progress span") == "Fare 2 of 10 | Margin 9 cm"
  expect fare_on(tab).starts_with("The harp, about 181 cm long")
  play(tab, "4 3 3 4 3 4 1 4")
  wait(1s)
  tab.press("4")
  tab.reload()
  expect text_of(tab, "hgroup h2, .finding")
    == "Hopeful packer | On average, you see 0.9 cm of room that isn't there."
  expect text_of(tab, ".receipt .spot-on dd") == "8 of 10" and timeouts_on(tab) == 0
  expect challenge_link(tab) == "/?shift=5"
  expect text_of(tab, "[data-fare='1'] strong") == "10 cm too small"
  tab.click(css("[data-fare='1']"))
  expect text_of(tab, ".prompt h2, .cab.watched strong, .onward")
    == "Too optimistic. | S | See your report"
}

test "a fare that's left unanswered is one timeout, however often the page is reloaded" {
  set_time_limit(120s)
  tab = open_first_fare()
  play(tab, "2 4 3")
  wait(3s)
  tab.reload()
  tab.reload()
  wait(1m)
  expect tab.count(css(".meter")) == 0
  tab.click("Carry on")
  expect text_of(tab, ".progress span, .meter span") == "Fare 4 of 10 | Margin 7 cm | 8 s"
  expect fare_on(tab).starts_with("The contrabass serpent, about 180 cm long")
  expect fare_on(tab).contains("Cab S: door 67 cm, cabin 120 × 109 cm.")
  play(tab, "1 1 1 1 1 1 1")
  expect timeouts_on(tab) == 1
}

// Leaves the page, and comes back to it in one of the ways that a player might.
fn come_back(tab: BrowserTab, link: Str, edit rng: Rng) -> BrowserTab {
  if rng.chance(0.5) {
    tab.reload()
    return tab
  }

  tab.close()
  open_muted(if rng.chance(0.5) { link } else { "/" })
}

test "wherever a shift is left, no answer is lost or changed, and no fare is asked twice" {
  set_time_limit(480s)
  var rng = random.new(each(0..4))
  link = "/?shift={rng.below(1_000_000)}{if rng.chance(0.5) { ".1".repeat(10) } else { "" }}"
  var tab = open_muted(link)
  tab.click("Hail a cab")
  var seen = List<Text>(), answers = List<(Text, Text)>()
  while answers.size < 10 {
    expect text_of(tab, ".count, .meter span") == "Fare {answers.size + 1} of 10 | 8 s"
    fare = fare_on(tab)
    expect not seen.has(fare)
    seen.push(fare)

    // It's left as the cabs pull up, on the meter, after a timeout, in the film or at the verdict.
    stage = rng.below(6)
    wait([0s, 3s, 10s, 1s, 1s, 1s][stage])
    if stage >= 3 {
      place = rng.below(4)
      tab.press("{place + 1}")
      answers.push((fare, letter(place)))
    }

    if stage >= 4 { tab.click("Skip ahead") }
    if stage == 5 {
      tab.click(css(".onward"))
      continue
    }

    for _ in 0..=rng.below(2) { tab = come_back(tab, link, edit rng) }
    if answers.size < 10 { tab.click("Carry on") }
  }

  (report, challenge) = (text_of(tab, ".report, .receipt"), challenge_link(tab))
  tab = come_back(tab, link, edit rng)
  expect text_of(tab, ".report, .receipt") == report and challenge_link(tab) == challenge
  expect timeouts_on(tab) == seen.size - 10
  expect answers_on(tab) == answers
}

const invited = "You'll get the same fares as whoever sent you this link. | Hail a cab"

test "a new shift that's begun after a link's is kept like any other" {
  set_time_limit(120s)
  tab = open_first_fare()
  if each(true, false) { play(tab, "2 4 3 3 4 3 4 1 4 2") } else { tab.visit("/?shift=5") }
  tab.click("Play a new shift")
  expect not fare_on(tab).contains("Cab M: door 85 cm, cabin 172 × 134 cm.")
  answer(tab, "1")
  tab.reload()
  expect offer_on(tab) == under_way(2)
  tab.click("Carry on")
  expect text_of(tab, ".progress span") == "Fare 2 of 10 | Margin 9 cm"
  expect tab.address() == "/"

  // The old link is to other fares now.
  tab.visit("/?shift=5")
  expect offer_on(tab) == invited
}

test "a link to other fares is offered, and the kept shift goes only when that's begun" {
  set_time_limit(120s)
  tab = open_first_fare()
  play(tab, "2 4")
  answer(tab, "3")
  for link in ["/?shift=6", "/?shift=5.0.0.0.0.0.0.0.0.0.1"] {
    tab.visit(link)
    tab.reload()
    expect offer_on(tab) == invited
  }

  for address in ["/?shift=6.1", "/"] {
    tab.visit(address)
    expect offer_on(tab) == under_way(4)
  }

  tab.click("Carry on")
  expect fare_on(tab).starts_with("The contrabass serpent, about 186 cm long")
  tab.visit("/?shift=6")
  tab.click("Hail a cab")
  tab.visit("/")
  expect offer_on(tab) == under_way(1)
}

test "a sender's own link opens their report, and another's is offered in its place" {
  set_time_limit(120s)
  tab = open_first_fare()
  run_out(tab)
  play(tab, "1 4 3 3 4 3 4 1 4 2")
  tab.visit(challenge_link(tab))
  expect tab.is_visible("Human tape measure") and timeouts_on(tab) == 1
  tab.visit("/?shift=6")
  expect offer_on(tab) == invited
}

test "if what's kept is damaged, the page starts afresh" {
  set_time_limit(120s)
  tab = open_first_fare()
  run_out(tab)
  play(tab, "1 4")
  answer(tab, "3")
  whole = tab.stored(:local, "shift") else panic("the shift is kept")
  for damaged in [
    whole.first_bytes(whole.size / 2),
    "",
    "\{}",
    whole.replace(`"picks":[0,`, `"picks":[4,`),
    whole.replace(`"picks":[0,`, `"picks":[0,0,0,0,0,0,0,0,0,`),
    whole.replace(`"draws":[1,`, `"draws":[`),
    whole.replace(`"draws":[1,`, `"draws":[-1,`),
    whole.replace(`"missed"`, `"mussed"`),
  ] {
    tab.store(:local, "shift", damaged)
    tab.visit("/")
    expect offer_on(tab) == "Hail a cab" and tab.texts(role(:alert)).all(it => it.is_blank())
  }

  // This one can be read, but has a pick for the fare that ran out of time.
  tab.store(:local, "shift", whole.replace(`"draws":[1,`, `"draws":[0,`))
  tab.click("Carry on")
  expect offer_on(tab) == "Hail a cab"
  tab.click("Hail a cab")
  answer(tab, "1")
  tab.reload()
  expect offer_on(tab) == under_way(2)
}

test "with storage full, a shift still plays, and a reload doesn't lead back into it" {
  set_time_limit(120s)
  tab = open_shift()
  is_full_at_first = each(true, false)
  tab.set_storage_full(is_full_at_first)
  tab.click("Hail a cab")
  play(tab, "2 4 3")
  tab.set_storage_full(true)
  play(tab, "3 4 3 4 1 4 2")
  expect tab.is_visible("Human tape measure") and tab.texts(role(:alert)).all(it => it.is_blank())
  expect challenge_link(tab) == "/?shift=5"
  tab.reload()
  expect offer_on(tab) == "Hail a cab" and tab.browser_messages().is_empty()
}

test "with two tabs, each plays on undisturbed, and the last to save wins" {
  set_time_limit(120s)
  (first, second) = (open_first_fare(), open_muted("/?shift=6"))
  second.click("Hail a cab")
  play(first, "2 4")
  answer(second, "1")
  expect text_of(first, ".count") == "Fare 3 of 10" and text_of(second, ".count") == "Fare 1 of 10"
  third = open_muted("/")
  expect offer_on(third) == under_way(2)
  answer(first, "3")
  expect offer_on(third) == under_way(4)
  second.reload()
  expect offer_on(second) == under_way(4)

  // A first screen that has been left open follows the shift to its end.
  first.click("Next fare")
  play(first, "3 4 3 4 1 4 2")
  expect third.is_visible("Human tape measure")
}

test "once there's room again, the whole shift is kept" {
  tab = open_shift()
  tab.set_storage_full(true)
  tab.click("Hail a cab")
  play(tab, "2")
  tab.set_storage_full(false)
  answer(tab, "4")
  tab.reload()
  expect offer_on(tab) == under_way(3)
}
