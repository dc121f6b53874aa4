import test_tabs { BrowserTab, becomes_true, css, wait }
import ./testing/opening { open_first_fare, open_muted, open_shift, open_shift_in, window_sizes }
import ./testing/playing { click_cab, play, reveal_with }
import ./testing/pointing { point_in }
import ./testing/reading { is_in_view, number_in, text_of, watched }

with test_tabs

test "a fare asks its question, and gives nothing away" {
  tab = open_first_fare()
  expect text_of(tab, ".prompt h2") == "Will the double bass fit?"
  expect text_of(tab, ".progress span") == "Fare 1 of 10 | Margin 10 cm"
  expect text_of(tab, ".sign") == "S | M | L | XL"
  expect tab.count(css(".fits, .fails, .tag")) == 0
}

test "each cab is drawn at the size that it's judged by" {
  tab = open_first_fare()
  for i, (door, length, depth) in [
    (880, 1480, 1220), (850, 1720, 1340), (600, 1960, 1460), (920, 2200, 1580),
  ] {
    bay = ".bay[data-place='{i}']"
    expect number_in(tab, "{bay} .doorway", "width") == F64(door)
    expect tab.count(css("{bay} .post[x='{door}']")) == 1
    expect number_in(tab, "{bay} .floor", "width") == F64(length)
    expect number_in(tab, "{bay} .floor", "height") == F64(depth)
  }
}

test "someone who can't see the street is told the same figures" {
  expect open_first_fare().attribute(css(".street"), "aria-label")
    == "The double bass, about 184 cm long and 70 cm wide."
      + " Its bulkiest piece is 70 cm across at its narrowest."
      + " Cab S: door 88 cm, cabin 148 × 122 cm."
      + " Cab M: door 85 cm, cabin 172 × 134 cm. Cab L: door 60 cm, cabin 196 × 146 cm."
      + " Cab XL: door 92 cm, cabin 220 × 158 cm."
}

test "someone who can't see a winding case is told its whole width, and its girth" {
  tab = open_first_fare()
  play(tab, "1 1 1")
  expect (tab.attribute(css(".street"), "aria-label") else "").starts_with(
    "The contrabass serpent, about 186 cm long and 69 cm wide."
  )
}

test "the case is drawn at the size that it's judged by" {
  // These are the arcs round the bass's body, which is 70 cm across, and round its scroll.
  outline = open_first_fare().attribute(css(".shell"), "d") else ""
  expect outline.contains(" A 350 350 ") and outline.contains(" A 95 95 ")
}

test "each pick gets its verdict, and every cab is then labeled" {
  (pick, verdict) = each(
    ("S", "Too optimistic. | S is 10 cm too small. M was the one."),
    ("M", "Spot on! | M is the smallest cab that takes it."),
    ("L", "Too optimistic. | L is 10 cm too small. M was the one."),
    ("XL", "Too careful. | It fits in XL, but M would have done."),
  )

  tab = open_first_fare()
  click_cab(tab, pick)
  wait(7s)
  expect text_of(tab, ".prompt > *") == verdict
  expect text_of(tab, ".cab small")
    == "Cabin 10 cm short | Fits, 10 cm spare | Door 10 cm short | Fits, 21 cm spare"
  expect text_of(tab, ".cab.fits strong") == "M | XL"
  expect text_of(tab, ".bay.fits .sign") == "M | XL" and text_of(tab, ".bay.fails .sign") == "S | L"
  expect text_of(tab, ".cab:has(.best) strong") == "M"
  expect text_of(tab, ".cab:has(.tag:not(.best)) strong") == (if pick == "M" { "" } else { pick })
}

test "a cab can be picked by its key, or on the street" {
  tab = open_first_fare()
  if each(true, false) { tab.press("2") } else { tab.click(css(".bay[data-place='1'] .floor")) }
  wait(7s)
  expect tab.is_visible("Spot on!")
}

test "a click on the back of L picks L, though XL's headlights shine on it" {
  set_time_limit(120s)
  tab = open_first_fare()
  tab.set_reduced_motion(true)
  point_in(tab, tab.bounding_box(css(".bay[data-place='2'] .paint")), 0.93, 0.13)
  tab.pointer_down()
  tab.pointer_up()
  expect watched(tab) == "L"
}

test "only the first pick counts" {
  tab = open_first_fare()
  tab.press("1")
  tab.press("2")
  wait(7s)
  tab.press("2")
  expect tab.is_visible("Too optimistic.")
  expect tab.count(css(".progress .hopeful")) == 1 and tab.count(css(".progress .waiting")) == 9
}

test "no pick is taken while the cabs are pulling up" {
  tab = open_shift()
  tab.click("Hail a cab")
  tab.press("2")
  wait(7s)
  expect tab.is_visible("Will the double bass fit?")
}

test "the meter runs for eight seconds, and a fare that times out is replaced" {
  tab = open_first_fare()
  cabs = tab.attribute(css(".street"), "aria-label")
  expect text_of(tab, ".meter span") == "8 s"
  wait(7500ms)
  expect text_of(tab, ".meter span") == "1 s"
  wait(1s)
  expect watched(tab) == "M"
  tab.press("2")
  wait(7s)
  expect text_of(tab, ".prompt > *")
    == "Time's up. | M was the one. This fare doesn't count, and you'll get another."
  tab.click("Next fare")
  expect text_of(tab, ".progress span, .meter span") == "Fare 1 of 10 | Margin 10 cm | 8 s"
  expect tab.attribute(css(".street"), "aria-label") != cabs
}

test "the meter waits while the tab is hidden" {
  tab = open_first_fare()
  tab.hide()
  wait(1m)
  tab.show()
  wait(200ms)
  expect text_of(tab, ".meter span") == "8 s"
}

test "the next fare is tighter" {
  tab = open_first_fare()
  click_cab(tab, "M")
  wait(7s)
  tab.double_click("Next fare")
  expect text_of(tab, ".progress span") == "Fare 2 of 10 | Margin 9 cm"
}

test "a double click on Skip ahead doesn't run on past the verdict" {
  set_time_limit(120s)
  tab = open_first_fare()
  tab.press("1")
  tab.double_click("Skip ahead")
  expect text_of(tab, ".prompt h2") == "Too optimistic."
}

test "a late click or Enter that was meant for Skip ahead doesn't lose the verdict" {
  is_click = each(true, false)
  tab = open_first_fare()
  tab.press("1")
  expect becomes_true(7s, () => tab.is_visible("Too optimistic."))
  wait(100ms)
  if is_click { tab.click("Next fare") } else { tab.press("enter") }
  expect text_of(tab, ".count, .prompt h2") == "Fare 1 of 10 | Too optimistic."
  wait(500ms)
  if is_click { tab.click("Next fare") } else { tab.press("enter") }
  expect text_of(tab, ".count, .prompt h2") == "Fare 2 of 10 | Will the harp fit?"
}

type Press = click | tap | enter | space

fn press_onward(tab: BrowserTab, press: Press) {
  match press {
    :click => tab.click(css(".onward"))
    :tap => tab.tap(css(".onward"))
    :enter | :space => tab.press(press.name)
  }
}

test "every verdict that comes by itself stays for half a second, however it's pressed" {
  set_time_limit(120s)
  tab = open_first_fare()
  for round in 0..10 {
    tab.press("{1 + round % 4}")
    expect becomes_true(7s, () => tab.count(css(".details")) == 1)
    verdict = text_of(tab, ".count, .prompt > *")
    for pause in [0ms, 200ms, 200ms] {
      wait(pause)
      for press in Press.all {
        press_onward(tab, press)
        expect text_of(tab, ".count, .prompt > *") == verdict
        expect tab.is_focused(if round < 9 { "Next fare" } else { "See your report" })
      }
    }

    wait(150ms)
    press_onward(tab, Press.all[round % 4])
    expect tab.count(css(if round < 9 { ".meter" } else { ".report" })) == 1
    wait(1s)
  }
}

test "a timeout's verdict stays for half a second too, with or without motion" {
  set_time_limit(120s)
  tab = open_first_fare()
  if each(false, true) { tab.set_reduced_motion(true) }
  expect becomes_true(9s, () => tab.is_visible("Time's up."))
  for pause in [100ms, 300ms] {
    wait(pause)
    for press in [Press.enter, :click] { press_onward(tab, press) }
    expect tab.is_visible("Time's up.") and tab.is_focused("Next fare")
  }

  wait(150ms)
  tab.press("enter")
  expect tab.is_visible("Will the double bass fit?")
}

test "there's no wait after Skip ahead, or in a film that comes after the verdict" {
  course = each("skipped", "another cab", "timed out")
  tab = if course == "timed out" { open_first_fare() } else { reveal_with("1") }
  match course {
    "skipped" => {}
    "another cab" => {
      tab.press("2")
      expect becomes_true(7s, () => tab.count(css(".door:not([width='0'])")) == 1)
    }
    else => expect becomes_true(15s, () => tab.count(css(".door:not([width='0'])")) == 1)
  }

  tab.click("Next fare")
  expect tab.count(css(".meter")) == 1
}

fn press_twice(tab: BrowserTab, target: Str, is_touch: Bool) {
  wait(1s)
  if not is_touch { return tab.double_click(target) }
  tab.hover(target)
  box = tab.bounding_box(target)
  for _ in 0..2 {
    tab.finger_down(css("main"), box.x + box.width / 2.0, box.y + box.height * 0.7)
    tab.finger_up()
    wait(100ms)
  }
}

test "someone who presses everything twice sees every screen of a shift" {
  set_time_limit(120s)
  is_touch = each(false, true)

  // At this size, Play a new shift turns up where See your report was.
  tab = open_shift_in(1280, 530, is_touch)
  press_twice(tab, "Hail a cab", is_touch)
  for fare in [1, 10] {
    if fare == 10 { play(tab, "4 3 3 4 3 4 1 4") }
    expect text_of(tab, ".count, .meter span") == "Fare {fare} of 10 | 8 s"
    press_twice(tab, css(".cab:nth-child(2)"), is_touch)
    expect text_of(tab, ".prompt p") == "Easy does it…"
    press_twice(tab, "Skip ahead", is_touch)
    expect text_of(tab, ".prompt h2") == "Spot on!"
    press_twice(tab, css(".onward"), is_touch)
  }

  expect tab.is_visible("Human tape measure")
  press_twice(tab, css("[data-fare='2']"), is_touch)
  expect text_of(tab, ".count, .cab.watched strong") == "Fare 2 of 10 | XL"
}

test "holding Enter doesn't run on from the verdict to the next fare" {
  tab = open_first_fare()
  tab.press("2")
  tab.key_down("enter")
  expect tab.is_visible("Spot on!")
  tab.key_repeat("enter")
  tab.key_up("enter")
  expect tab.is_visible("Spot on!")
  tab.press("enter")
  expect tab.is_visible("Will the harp fit?")
}

test "on a phone, the street, the cabs and the meter are all in view at once" {
  set_time_limit(120s)
  tab = open_first_fare()
  tab.resize(360, 680)
  meter = tab.bounding_box(css(".meter"))
  expect meter.y + meter.height <= 680.0 and tab.bounding_box(css(".street")).y >= 0.0
  expect not tab.overflows_horizontally(css("html"))
}

test "on a phone whose browser takes some of the screen, the meter is still in view" {
  set_time_limit(120s)
  tab = open_first_fare()
  tab.resize(375, 553)
  meter = tab.bounding_box(css(".meter"))
  expect meter.y + meter.height <= 553.0
}

test "in any window, a fare is asked and answered with no scrolling, and no cab's button moves" {
  set_time_limit(120s)

  // The seventh fare has the longest question, and a timeout has the longest verdict.
  tab = open_first_fare()
  play(tab, "1 1 1 1 1 1")
  for (width, height) in window_sizes {
    tab.resize(width, height)
    expect text_of(tab, ".prompt h2") == "Will the contrabass balalaika fit?"
    expect is_in_view(tab, "header, .street, .progress, .prompt, .cab, .meter", width, height)
    cabs = tab.bounding_boxes(css(".cab"))
    wait(10s)
    expect is_in_view(tab, "header, .street, .progress, .prompt, .cab, .onward", width, height)
    expect tab.bounding_boxes(css(".cab")) == cabs
    expect not tab.overflows_horizontally(css(".rank"))
    tab.click("Next fare")
  }
}

test "on a phone, a first visit has Hail a cab in view, with or without a link" {
  set_time_limit(120s)
  tab = open_muted(each("/", "/?shift=5"))
  for (width, height) in [(375, 553), (390, 664), (360, 720), (430, 721)] {
    tab.resize(width, height)
    expect text_of(tab, ".onward") == "Hail a cab"
    expect is_in_view(tab, "header, .street, .panel > p, .onward", width, height)
  }
}

test "in any window, a player who comes back can carry on with no scrolling" {
  set_time_limit(120s)
  tab = open_first_fare()
  tab.reload()
  for (width, height) in window_sizes {
    tab.resize(width, height)
    expect is_in_view(tab, ".bookmark, .onward:not(.quiet)", width, height)
  }
}

test "random play breaks nothing" {
  set_time_limit(120s)
  tab = open_first_fare()
  tab.run_random_steps(40)
}
