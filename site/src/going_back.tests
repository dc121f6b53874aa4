// The browser's Back and Forward, where they bring a page back without loading it again.
//
// A test's own `back` always loads the page. So here each page of one tab's history is a tab of its
// own, which is sent the events that Chromium sends.
import json { Json }
import random { Rng }
import test_tabs { BrowserTab, css, wait }
import ./testing/opening { open_first_fare, open_muted }
import ./testing/playing { answer, play }
import ./testing/reading {
  challenge_link, fare_on, offer_on, picks_on, text_of, timeouts_on, under_way,
}

with test_tabs

fn leave(page: BrowserTab) {
  page.fire_event(css("main"), "pagehide")
  page.hide()
}

fn bring_back(page: BrowserTab) {
  page.show()
  page.fire_event(css("main"), "pageshow")
}

fn left_at_third_verdict() -> BrowserTab {
  page = open_first_fare()
  play(page, "2 4")
  answer(page, "3")
  leave(page)
  page
}

test "Back to a verdict shows the report of a shift that has been finished since" {
  set_time_limit(120s)
  (first, later) = (left_at_third_verdict(), open_muted("/"))
  later.click("Carry on")
  play(later, "1 3 4 3 1 4 2")
  expect text_of(later, "hgroup h2") == "Incurable optimist"
  leave(later)
  bring_back(first)
  for _ in 0..2 {
    expect text_of(first, "hgroup h2") == "Incurable optimist"
    expect picks_on(first) == "M XL L S L XL L S XL M"
    first.reload()
  }
}

test "Back at once goes on from the verdict, with the same answers and no timeout" {
  set_time_limit(120s)
  page = left_at_third_verdict()
  bring_back(page)
  expect text_of(page, ".count, .prompt h2") == "Fare 3 of 10 | Spot on!"
  page.click("Next fare")
  play(page, "3 4 3 4 1 4 2")
  expect picks_on(page) == "M XL L L XL L XL S XL M" and timeouts_on(page) == 0
}

test "Back to a verdict offers a friend's shift that has been begun since" {
  set_time_limit(120s)
  (first, later) = (left_at_third_verdict(), open_muted("/?shift=6"))
  later.click("Hail a cab")
  play(later, "1 1")
  answer(later, "1")
  leave(later)
  bring_back(first)
  expect offer_on(first) == under_way(4) and first.is_focused("Carry on")
  first.click("Carry on")
  play(first, "2 2 2 2 2 2 2")
  expect picks_on(first) == "S S S M M M M M M M" and challenge_link(first) == "/?shift=6"
}

test "Back to a running meter doesn't offer a fare that has been replaced since" {
  set_time_limit(120s)
  first = open_first_fare()
  bass = fare_on(first)
  leave(first)
  later = open_muted("/")
  later.click("Carry on")
  answer(later, "1")
  leave(later)
  bring_back(first)
  first.press("2")
  wait(10s)
  expect offer_on(first) == under_way(2) and fare_on(first) != bass
  expect first.count(css(".meter")) == 0
  first.click("Carry on")
  play(first, "2 2 2 2 2 2 2 2 2")
  expect picks_on(first) == "S M M M M M M M M M" and timeouts_on(first) == 1
}

test "Back to a report shows a later shift's, with that shift's link" {
  set_time_limit(120s)
  first = open_first_fare()
  play(first, "2 4 3 3 4 3 4 1 4 2")
  leave(first)
  later = open_muted("/?shift=6")
  later.click("Hail a cab")
  play(later, "1 1 1 1 1 1 1 1 1 1")
  (report, kept) = (text_of(later, ".report, .receipt"), later.stored(:local, "shift"))
  leave(later)
  bring_back(first)
  expect text_of(first, ".report, .receipt") == report and challenge_link(first) == "/?shift=6"
  expect first.stored(:local, "shift") == kept
}

test "Back to a report or a try doesn't rely on having heard of the change" {
  set_time_limit(120s)
  page = open_first_fare()
  older = page.stored(:local, "shift")
  play(page, "2 4 3 3 4 3 4 1 4 2")
  if each("report", "try") == "try" {
    page.click(css("[data-fare='1']"))
    page.click("Try it yourself")
  }

  leave(page)
  page.store(:local, "shift", older, is_heard: false)
  bring_back(page)
  expect offer_on(page) == under_way(1)
}

test "a tab that was already behind another when it was left plays on, as it would have" {
  (behind, ahead) = (open_first_fare(), open_muted("/?shift=6"))
  ahead.click("Hail a cab")
  leave(behind)
  bring_back(behind)
  answer(behind, "2")
  expect behind.is_visible("Spot on!")
  ahead.reload()
  expect offer_on(ahead) == under_way(2)
}

// One tab's pages, and what its player knows of the latest shift.
data Browsing {
  pages: List<Visit>,
  current: Int = 0,
  picks: List<Int> = [],
  seen: List<Text> = [],  // Each fare that has been asked.
}

// `shown` and `kept` are as they were when the page was left.
data Visit { page: BrowserTab, shown: Text = "", kept: Text? = none }

data Kept { picks: List<Int>, rest: json.Unknown = json.Unknown.empty() }
Kept is Json

// The first screen's demonstration and the meter's figure move on by themselves.
fn shown_on(page: BrowserTab) -> Text {
  text_of(page, ".bookmark, .invitation, .onward, .count, .prompt, .report, .receipt, .try")
}

fn Browsing.page(self) -> BrowserTab { @pages[@current].page }

fn Browsing.leave_page(edit self) {
  page = @page()
  @pages[@current] = Visit { page, shown: shown_on(page), kept: page.stored(:local, "shift") }
  leave(page)
}

fn Browsing.open(edit self, address: Str) {
  @leave_page()
  while @pages.size > @current + 1 and @pages.pop() is some(it) { it.page.close() }
  @pages.push(Visit { page: open_muted(address) })
  @current += 1
}

// This is Back or Forward, by any number of pages.
fn Browsing.return_to(edit self, index: Int) {
  if index == @current { return }
  @leave_page()
  @current = index
  Visit { page, shown, kept } = @pages[index]
  (now, loaded) = (page.stored(:local, "shift"), open_muted(page.address()))
  bring_back(page)
  expect shown_on(page) == (if now == kept { shown } else { shown_on(loaded) })
  expect page.stored(:local, "shift") == now
  loaded.close()
}

// Does the next thing that the page offers, whatever that is.
fn Browsing.play_on(edit self, edit rng: Rng) {
  page = @page()
  if page.count(css(".meter")) == 1 {
    if rng.chance(0.2) { return wait(10s) }
    @picks.push(rng.below(4))
    answer(page, "{@picks[@picks.size - 1] + 1}")
    if rng.chance(0.3) { page.click("Try it yourself") }
    return
  }

  way_on = page.texts(css(".onward"))[0]
  wait(1s)
  page.click(way_on)
  if way_on is "Hail a cab" | "Play a new shift" { (@picks, @seen) = ([], []) }
  if way_on == "See your report" { return }
  expect text_of(page, ".count") == "Fare {@picks.size + 1} of 10" and not @seen.has(fare_on(page))
  @seen.push(fare_on(page))
}

test "however one tab goes back and forward, no answer is lost or changed, and no fare comes twice" {
  set_time_limit(240s)
  var rng = random.new(each(0..4))
  var browsing = Browsing { pages: [Visit { page: open_muted("/?shift=5") }] }
  browsing.play_on(edit rng)
  for _ in 0..60 {
    match rng.below(10) {
      0 => browsing.open(["/", "/", "/?shift=5", "/?shift=6"][rng.below(4)])
      1..=3 => browsing.return_to(rng.below(browsing.pages.size))
      else => browsing.play_on(edit rng)
    }

    kept = browsing.page().stored(:local, "shift") else panic("a shift has been begun")
    expect json.decode<Kept>(kept).picks == browsing.picks
  }
}
