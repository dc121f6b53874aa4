import test_tabs { BrowserTab, css, wait }
import ../testing/opening { open_first_fare, window_sizes }
import ../testing/playing { play }
import ../testing/reading { text_of, watched }

with test_tabs

fn finish(keys: Str) -> BrowserTab {
  tab = open_first_fare()
  play(tab, keys)
  tab
}

test "an optimist's report adds up" {
  set_time_limit(120s)

  // The misses are 10 cm, 29 cm (which counts as 10), 4 cm, and 3 and 1 cm the other way. That's
  // 20 cm over ten fares.
  tab = finish("1 4 1 3 4 3 3 2 4 4")
  expect text_of(tab, "hgroup h2, .finding")
    == "Incurable optimist | On average, you see 2 cm of room that isn't there."
  expect tab.attribute(css(".pointer"), "transform") == "rotate(45)"
  expect text_of(tab, ".receipt dt")
    == "Spot on | Too optimistic | Too careful | Tightest fit found"
  expect text_of(tab, ".receipt dd") == "5 of 10 | 3 | 2 | 2 cm"
  expect tab.texts(css(".tile strong")) == [
    "10 cm too small", "Spot on", "29 cm too small", "Spot on", "Spot on", "Spot on",
    "4 cm too small", "Passed up 3 cm", "Spot on", "Passed up 1 cm",
  ]
  expect text_of(tab, "[data-fare='1'] small, [data-fare='10'] small")
    == "Margin 10 cm | Margin 1 cm"
}

test "a careful player's needle points the other way" {
  set_time_limit(120s)

  // Cabs with 10 and 7 cm to spare are passed up.
  tab = finish("4 4 3 4 4 3 4 1 4 2")
  expect text_of(tab, "hgroup h2, .finding")
    == "Careful packer | On average, you overlook 1.7 cm of room that's there."
  expect tab.attribute(css(".pointer"), "transform") == "rotate(-38.25)"
}

test "a pessimist's tile has all that was passed up, though that counts as 10 cm" {
  set_time_limit(120s)
  tab = finish("4 4 3 4 4 3 4 4 4 4")
  expect text_of(tab, "hgroup h2, .finding")
    == "Devout pessimist | On average, you overlook 2.8 cm of room that's there."
  expect text_of(tab, ".receipt div")
    == "Spot on 6 of 10 | Too optimistic 0 | Too careful 4 | Tightest fit found 2 cm"
  expect text_of(tab, "[data-fare='8'] strong") == "Passed up 13 cm"
}

test "misses that cancel out leave the needle pointing straight up" {
  set_time_limit(120s)
  tab = finish("4 3 3 4 3 1 4 2 4 2")
  expect text_of(tab, "hgroup h2, .finding")
    == "Even-handed gambler | On average, you see just the room that's there."
  expect tab.attribute(css(".pointer"), "transform") == "rotate(0)"
  expect tab.texts(css(".receipt div"))[..3]
    == ["Spot on 4 of 10", "Too optimistic 3", "Too careful 3"]
}

test "with no pick spot on, the receipt has no line for the tightest fit" {
  set_time_limit(120s)
  tab = finish("4 3 2 4 3 1 2 4 1 4")
  expect text_of(tab, "hgroup h2, .finding")
    == "Hopeful packer | On average, you see 0.6 cm of room that isn't there."
  expect text_of(tab, ".receipt div") == "Spot on 0 of 10 | Too optimistic 6 | Too careful 4"
}

test "a fare can be watched again without changing the report, and a new shift starts afresh" {
  set_time_limit(120s)
  tab = finish("2 4 3 3 4 3 4 1 4 2")
  expect text_of(tab, "hgroup h2") == "Human tape measure"
  expect tab.count(css("[data-fare='2'] .case-harp")) == 1
  tab.click(css("[data-fare='2']"))
  expect text_of(tab, ".progress span") == "Fare 2 of 10 | Margin 9 cm"
  expect tab.count(css(".case-harp")) == 1 and tab.is_visible("Spot on!")
  expect watched(tab) == "XL"
  tab.press("1")
  tab.click("See your report")
  expect text_of(tab, ".receipt dd") == "10 of 10 | 0 | 0 | 1 cm"

  tab.click("Play a new shift")
  expect text_of(tab, ".progress span") == "Fare 1 of 10 | Margin 10 cm"
  expect tab.count(css(".progress .waiting")) == 10
}

test "a timeout is on the receipt, and isn't one of the ten fares" {
  set_time_limit(120s)
  tab = open_first_fare()
  wait(9s)
  tab.click("Next fare")
  play(tab, "1 1 1 1 1 1 1 1 1 1")
  expect tab.count(css(".tile")) == 10
  expect tab.texts(css(".receipt div")).has("Ran out of time 1")
}

test "a challenge has the result, and a link to the same shift" {
  set_time_limit(120s)
  tab = finish("1 4 3 4 4 3 4 1 4 2")
  tab.click("Challenge a friend")
  lines = (tab.copied() else "").lines()
  expect lines[..2] == ["Will the Bass Fit: Clear-eyed realist, 8 of 10", "🟥🟩🟩🟦🟩🟩🟩🟩🟩🟩"]
  expect lines[2].starts_with("http") and lines[2].ends_with("/?shift=5")
  expect tab.is_visible("Copied, with a link to the same fares.")
}

test "on a phone, a fare from far down the report is watched from the top of the page" {
  set_time_limit(120s)
  tab = finish("2 4 3 3 4 3 4 1 4 2")
  tab.resize(390, 780)
  tab.click(css("[data-fare='10']"))
  wait(1s)
  expect tab.bounding_box(css(".street")).y >= 0.0
}

test "in a short window, the packer's name isn't printed over the dial" {
  set_time_limit(120s)
  tab = finish("1 4 1 3 4 3 3 2 4 4")
  tab.resize(844, 340)
  dial = tab.bounding_box(css(".dial"))
  expect dial.y + dial.height <= tab.bounding_box(css("hgroup")).y
}

test "in any window, no part of the report lies over another, or is out of reach" {
  set_time_limit(120s)
  tab = finish("1 4 1 3 4 3 3 2 4 4")
  for (width, height) in window_sizes {
    tab.resize(width, height)
    for column in [".report > *", ".panel > *"] {
      parts = tab.bounding_boxes(css(column))
      for i in 1..parts.size { expect parts[i - 1].y + parts[i - 1].height <= parts[i].y }
    }

    expect not tab.overflows_horizontally(css("html"))
    for target in [css("[data-fare='10']"), "Play a new shift", css(".dial")] { tab.hover(target) }
  }
}
