// Taking over from a film: where the try starts, what its load is worth, and backing out.
import test_tabs { BrowserTab, css, wait }
import ./dispatch/docket { Docket, ShiftNumber }
import ./dispatch/instruments { Instrument }
import ./dispatch/lineup { Lineup }
import ./dispatch/seeded { seeded_lineup, seeded_lineup_and_rng }
import ./geometry/position { short_way_round }
import ./geometry/shape { Pose }
import ./hands/piloting { Stroke, follow, stored_way, strike }
import ./hands/trial { Trial }
import ./rules/fare { Place }
import ./rules/way { is_outside }
import ./street/film { Film }
import ./testing/keying { key_of, keys_into, press_all }
import ./testing/opening { open_first_fare, open_muted }
import ./testing/playing { answer, click_cab, reveal_with, take_over_at, try_cab }
import ./testing/pointing { goes_in, hand_on, on_case, out, stays }
import ./testing/reading { case_at, counted, pose_on_page, said, text_of }

test "a film that's paused with the case going in or jammed is taken over just there"
    with test_tabs {
  (letter, wound) = each(("M", "500"), ("XL", "400"), ("S", "400"), ("S", "700"), ("L", "550"))
  tab = reveal_with("1")
  try_cab(tab, letter)
  on_pavement = case_at(tab)
  tab.click("Show me")
  tab.type("Wind the maneuver", wound)
  paused = case_at(tab)
  expect tab.count(css(".jolted")) == (if wound is "700" | "550" { 1 } else { 0 })
  tab.click("Try it yourself")
  expect case_at(tab) == paused and paused != on_pavement

  // Undo stops where the player took over.
  for key in ["up", "down"] { tab.press(key) }
  for _ in 0..3 { tab.click("Undo") }
  expect case_at(tab) == paused
  tab.click("Start again")
  expect case_at(tab) == on_pavement and tab.attribute("Undo", "aria-disabled") == "true"
}

test "at any other moment, a try starts on the pavement, opposite the door" with test_tabs {
  // It's being carried, is in with the door open, is shut in, is being lifted, or is measured.
  (letter, wound) =
    each(("M", "100"), ("M", "830"), ("M", "1000"), ("S", "900"), ("S", "1000"), ("M", "playing"))
  tab = reveal_with("1")
  click_cab(tab, letter)
  if wound == "playing" { wait(2s) } else { tab.type("Wind the maneuver", wound) }
  tab.click("Try it yourself")
  wait(5s)
  pose = pose_on_page(tab, if letter == "S" { 0 } else { 1 })
  expect (pose.x, pose.y) == (if letter == "S" { 440 } else { 425 }, -1181)
  expect tab.count(css(".tapes, .lifted, .trail, .door:not([width='0'])")) == 0
}

test "every film stays in the yard, so it can be taken over anywhere" {
  set_time_limit(120s)
  (instrument, seed) = (each(Instrument.all), each(0..4))
  lineup = seeded_lineup(instrument, 10 + 30 * seed, seed)
  for place, offer in lineup.fare.offers {
    film = Film(lineup, place)
    route = Trial.taking_over(lineup, place, film.poses).route
    expect route.poses == film.poses[..route.poses.size] and route.is_in() == offer.fits()
    expect route.is_in() or route.poses.size == film.poses.size
  }
}

test "a takeover doesn't set the push off, and its load doesn't count" with test_tabs {
  set_time_limit(120s)
  tab = reveal_with("2")
  take_over_at(tab, 770)
  hand = hand_on(tab, 0, 1)
  expect stays(hand) and out(hand) == 29
  hand.swipe([on_case(hand)])
  expect goes_in(hand)
  expect said(tab) == "You got it in. | It doesn't count, because you took over from the film."
}

test "a load that's taken over from the film doesn't count, but one after Start again does"
    with test_tabs {
  set_time_limit(180s)
  lineup = Docket(5).lineup(0)
  way = stored_way(lineup, 1)
  tab = reveal_with("2")
  tab.type("Wind the maneuver", "550")
  paused = pose_on_page(tab, 1)
  reached =
    way.find_where(it => (it.x, it.y) == (paused.x, paused.y)) else panic("it's off its way")
  var trial = Trial.taking_over(lineup, 1, way[..=reached])
  tab.click("Try it yourself")
  press_all(tab, follow(edit trial, way[reached..]).map(it => key_of(it, 1)))
  expect said(tab) == "You got it in. | It doesn't count, because you took over from the film."

  // The player's own film can be taken over like any other.
  tab.type("Wind the maneuver", "550")
  paused_again = pose_on_page(tab, 1)
  tab.click("Try it yourself")
  expect pose_on_page(tab, 1) == paused_again and said(tab) == ""
  tab.click("Start again")
  press_all(tab, keys_into(lineup, 1))
  expect said(tab) == counted
  tab.click("All cabs")
  expect tab.count(css(".try, .controls")) == 0
}

test "a larger cab comes before a takeover as the reason not to count, and a timeout before both"
    with test_tabs {
  set_time_limit(120s)
  (is_timed_out, reason) = each((false, "M would have done"), (true, "this fare timed out"))
  tab = if is_timed_out { open_first_fare() } else { reveal_with("4") }
  if is_timed_out {
    wait(9s)
    click_cab(tab, "XL")
  }

  take_over_at(tab, 750)
  hand = hand_on(tab, 0, 3)
  expect out(hand) == 29
  hand.swipe([on_case(hand)])
  expect goes_in(hand) and said(tab) == "You got it in. | It doesn't count, because {reason}."
}

test "a takeover stays one, even if the case is backed all the way out" with test_tabs {
  set_time_limit(180s)
  lineup = Docket(5).lineup(0)
  tab = reveal_with("2")
  take_over_at(tab, 400)
  press_all(tab, List<Text>.filled(40, "down"))
  backed_out = pose_on_page(tab, 1)
  expect is_outside(lineup.fare.shape, backed_out)
  var trial = Trial.taking_over(lineup, 1, [backed_out])
  press_all(tab, follow(edit trial, stored_way(lineup, 1)).map(it => key_of(it, 1)))
  expect said(tab) == "You got it in. | It doesn't count, because you took over from the film."
}

// Takes over just where fare 1's bass has jammed.
fn take_over_jam(shift: ShiftNumber, place: Place) -> BrowserTab {
  tab = open_muted("/?shift={shift}")
  tab.click("Hail a cab")
  answer(tab, "{place + 1}")
  tab.type("Wind the maneuver", "600")
  jammed = pose_on_page(tab, place)
  expect tab.count(css(".jolted")) == 1
  tab.click("Try it yourself")
  expect pose_on_page(tab, place) == jammed
  tab
}

test "a bass that has jammed in a narrow door backs straight out, a centimeter a press"
    with test_tabs {
  (shift, place, key) =
    each((1057, 0, "down"), (1443, 0, "down"), (1688, 1, "down"), (1112, 3, "up"), (1346, 2, "up"))

  tab = take_over_jam(shift, place)
  jammed = pose_on_page(tab, place)
  for presses in 1..=20 {
    tab.press(key)
    expect pose_on_page(tab, place) == Pose { ..jammed, y: jammed.y - 10 * presses }
    expect tab.count(css(".stop")) == 0
  }

  expect is_outside(Docket(shift).lineup(0).fare.shape, pose_on_page(tab, place))
}

test "a drag straight away from the door backs it out too" with test_tabs {
  set_time_limit(120s)
  tab = take_over_jam(1057, 0)
  expect text_of(tab, ".details h3") == "Cab S door 58 cm, cabin 170 × 133 cm"
  hand = hand_on(tab, 0, 0, shift: 1057)
  jammed = hand.pose()
  hand.drag_to(jammed.x, jammed.y - 200)
  expect hand.is_at(jammed.x, jammed.y - 200) and tab.count(css(".stop")) == 0
  expect is_outside(hand.fare.shape, hand.pose())
}

// About how far the ends of a case would be from a goal after this stroke, in millimeters.
fn distance(from: Pose, stroke: Stroke, goal: Pose) -> F64 {
  turn = short_way_round(from.radians() + (F64(stroke.turn) / 10.0).to_radians() - goal.radians())
  F64(from.x + stroke.x - goal.x).hypot(F64(from.y + stroke.y - goal.y)).hypot(1000.0 * turn)
}

// Searches for keys that take the case near a goal. It's left where it was if none are found.
fn approach(edit trial: Trial, goal: Pose, edit seen: Set<Pose>) -> Bool {
  from = trial.route.end()
  if trial.route.is_in() or seen.has(from) or seen.size > 200 { return false }
  if distance(from, Stroke {}, goal) < 15.0 { return true }
  seen.add(from)
  strokes =
    [1, -1, 10, -10].flat_map(it => [Stroke { x: it }, Stroke { y: it }, Stroke { turn: it }])
  for stroke in strokes.sorted_by(it => distance(from, it, goal).to_int_clamped()) {
    strike(edit trial, stroke)
    if trial.route.end() == from { continue }
    if approach(edit trial, goal, edit seen) { return true }
    trial.undo()
  }

  false
}

// The player heads back the way that the film came.
fn keys_back_out(lineup: Lineup, place: Place, shown: [Pose]) -> Bool {
  var trial = Trial.taking_over(lineup, place, shown)
  for i in reverse 0..shown.size by 4 {
    var seen = Set<Pose>()
    _ = approach(edit trial, shown[i], edit seen)
    if is_outside(lineup.fare.shape, trial.route.end()) { return true }
  }

  false
}

test "the keys back a case out from wherever a first fare jams, and it's taken over just there" {
  set_time_limit(120s)
  first = 100 * each(0..4)
  for shift in first..first + 100 {
    lineup = Docket(shift).lineup(0)
    for place, offer in lineup.fare.offers {
      if offer.fits() { continue }
      shown = Film(lineup, place).poses
      expect Trial.taking_over(lineup, place, shown).route.poses == shown
      expect (shift, place, keys_back_out(lineup, place, shown)) == (shift, place, true)
    }
  }
}

test "the keys back any case out from any point of any cab's film" {
  set_time_limit(120s)
  (instrument, seed) = (each(Instrument.all), each(0..4))
  var (lineup, rng) = seeded_lineup_and_rng(instrument, 10 + 30 * seed, seed)
  for place in 0..4 {
    // A film goes on a little after the case is in, when it can't be taken over.
    poses = Trial.taking_over(lineup, place, Film(lineup, place).poses).route.poses
    last = if lineup.fare.offers[place].fits() { poses.size - 1 } else { poses.size }
    for size in [rng.between(1, last), last] {
      expect Trial.taking_over(lineup, place, poses[..size]).route.poses == poses[..size]
      expect keys_back_out(lineup, place, poses[..size])
    }
  }
}

// A player's own film has every move that they didn't undo, including a drag that led nowhere.
test "the keys back a case out from wherever it was shoved in the player's own film" {
  set_time_limit(120s)
  (lineup, x) = (Docket(5).lineup(each(0..10)), each(-500, 700))
  place = lineup.fare.answer
  for degrees in 0..360 by 15 {
    var own = Trial.from_pavement(lineup, place)
    own.turn(10 * degrees)
    own.drag(x, 1500)
    if own.route.is_in() { continue }
    (shoved, taken) = (own.route.end(), Trial.taking_over(lineup, place, own.route.poses))
    expect (degrees, keys_back_out(lineup, place, own.route.poses)) == (degrees, true)
    expect distance(taken.route.end(), Stroke {}, shoved) < 20.0
  }
}
