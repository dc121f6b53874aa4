import test_tabs { becomes_true, css, open_tab, wait }
import ../testing/opening { open_muted, open_shift }
import ../testing/reading { text_of }

with test_tabs

test "the street demonstrates one case after another, and no meter runs" {
  tab = open_shift()
  expect tab.count(css(".case-double_bass")) == 1
  wait(9s)
  tab.press("1")
  expect tab.count(css(".case-harp")) == 1 and tab.is_focused("Hail a cab")
  tab.press("enter")
  expect text_of(tab, ".progress span, .meter span") == "Fare 1 of 10 | Margin 10 cm | 8 s"
}

test "the demonstration always ends with the door shut on the case" {
  tab = open_shift()
  for case in ["double_bass", "harp", "sousaphone"] {
    expect becomes_true(10s, () => tab.count(css(".case-{case}")) == 1)
    expect becomes_true(10s, () => tab.count(css(".door:not([width='0'])")) == 1)
    expect tab.count(css(".case-{case}")) == 1
  }
}

test "the slower meter is remembered, and really is slower" {
  tab = open_shift()
  tab.click("Give me 20 seconds a fare")
  tab.reload()
  tab.set_frame_rate(10)
  expect tab.has_text(css(".panel"), "You have 20 seconds")
  tab.click("Hail a cab")
  wait(20s)
  expect text_of(tab, ".meter span") == "1 s"
  wait(2s)
  expect tab.is_visible("Time's up.")
}

test "a link that names no real shift is treated as no link" {
  set_time_limit(120s)
  expect open_shift().count(css(".invitation")) == 1
  code = each(
    "",
    "bass",
    "-1",
    "1000000",
    "99999999999999999999999",
    "5.",
    "5.1.0.0.2",
    "5.1.0.0.2.0.0.0.0.0.",
    "5.1.0.0.2.0.0.0.0.0.0.0",
    "5.-1.0.0.2.0.0.0.0.0.0",
    "5.x.0.0.2.0.0.0.0.0.0",
    "5.1000000000.0.0.0.0.0.0.0.0.0",
    "1000000.1.0.0.2.0.0.0.0.0.0",
  )

  tab = open_muted("/?shift={code}")
  expect tab.count(css(".invitation")) == 0
  tab.click("Hail a cab")
  expect tab.is_visible("Will the double bass fit?")
}

test "a fare can be played with the sound on, and muting is remembered" {
  set_time_limit(120s)
  tab = open_tab("/?shift=5")
  tab.set_frame_rate(10)
  expect tab.attribute("Mute", "aria-pressed") == "false"
  tab.click("Hail a cab")
  wait(7s)
  tab.press("2")
  wait(5s)
  expect tab.is_visible("Spot on!")
  tab.click("Mute")
  tab.reload()
  expect tab.attribute("Mute", "aria-pressed") == "true"
}
