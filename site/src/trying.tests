import test_tabs { BrowserTab, css, wait }
import widgets/shortcuts
import ./dispatch/docket { Docket }
import ./geometry/vector { Vector }
import ./hands/piloting { follow, stored_way }
import ./hands/trial { Trial }
import ./testing/keying { keys_into, press_all }
import ./testing/opening { open_first_fare }
import ./testing/playing { answer, click_cab, play, reveal_with, try_cab }
import ./testing/reading { case_at, drawn_position, number_in, pose_on_page, text_of }

with test_tabs

fn is_offered(tab: BrowserTab) -> Bool { tab.is_visible("Try it yourself") }

test "no fare can be tried before its verdict, and then every cab can" {
  tab = open_first_fare()
  waiting = case_at(tab)
  for key in ["right", "down", "shift+up", "q", "e"] { tab.press(key) }
  expect not is_offered(tab) and case_at(tab) == waiting
  tab.press("1")
  wait(1s)
  filmed = case_at(tab)
  for key in ["right", "down", "shift+up", "q", "e"] { tab.press(key) }
  expect not is_offered(tab) and case_at(tab) == filmed
  tab.click("Skip ahead")
  for letter in ["S", "M", "L", "XL"] {
    try_cab(tab, letter)
    expect tab.count(css(".try")) == 1 and tab.count(css(".meter")) == 0
    expect text_of(tab, ".prompt h2, .cab.watched strong") == "Too optimistic. | {letter}"
  }

  expect text_of(tab, ".details h3") == "Cab XL door 92 cm, cabin 220 × 158 cm"
  expect text_of(tab, ".cab.watched small") == "Fits, 21 cm spare"
}

// Whether a key moves the case by so many millimeters, and so many degrees clockwise.
fn does(tab: BrowserTab, key: Str, right: F64, down: F64, degrees: F64) -> Bool {
  before = drawn_position(tab, ".luggage")
  tab.press(key)
  after = drawn_position(tab, ".luggage")
  (after.at - before.at - Vector { x: right, y: down }).length() < 0.01
    and (after.radians - before.radians).to_degrees().is_near(degrees, 0.015)
}

test "keys go the way they point on the screen in either row, and Undo takes each one back" {
  tab = reveal_with("1")
  try_cab(tab, each("S", "L"))
  start = case_at(tab)
  expect does(tab, "right", 10.0, 0.0, 0.0) and does(tab, "shift+left", -1.0, 0.0, 0.0)
  expect does(tab, "e", 0.0, 0.0, 1.0)
  for _ in 0..3 {
    expect case_at(tab) != start and tab.attribute("Undo", "aria-disabled") == "false"
    tab.click("Undo")
  }

  expect case_at(tab) == start and tab.attribute("Undo", "aria-disabled") == "true"
  for (shift, mm, degrees) in [("", 10.0, 1.0), ("shift+", 1.0, 0.1)] {
    expect does(tab, "{shift}left", -mm, 0.0, 0.0) and does(tab, "{shift}right", mm, 0.0, 0.0)
    expect does(tab, "{shift}up", 0.0, -mm, 0.0) and does(tab, "{shift}down", 0.0, mm, 0.0)
    expect does(tab, "{shift}q", 0.0, 0.0, -degrees) and does(tab, "{shift}e", 0.0, 0.0, degrees)
  }

  expect does(tab, "alt+left", 0.0, 0.0, 0.0) and does(tab, "ctrl+e", 0.0, 0.0, 0.0)
}

test "a held key repeats until a wall stops it, which is marked, and is one press to undo" {
  tab = reveal_with("1")
  try_cab(tab, "L")
  start = pose_on_page(tab, 2)
  tab.key_down("down")
  for _ in 0..4 { tab.key_repeat("down") }
  expect pose_on_page(tab, 2).y == start.y + 50 and tab.count(css(".stop")) == 0
  for _ in 0..100 { tab.key_repeat("down") }
  tab.key_up("down")
  expect tab.count(css(".stop")) == 1
  tab.click("Undo")
  expect pose_on_page(tab, 2) == start and tab.count(css(".stop")) == 0
}

test "Show me, choosing a cab, going on and reloading each end the try" {
  tab = reveal_with("1")
  try_cab(tab, "M")
  tab.press("up")
  match each("Show me", "Next fare", "button", "key", "reload") {
    "button" => click_cab(tab, "M")
    "key" => tab.press("4")
    "reload" => tab.reload()
    label => tab.click(label)
  }

  drawn = case_at(tab)
  tab.press("up")
  expect tab.count(css(".try")) == 0 and case_at(tab) == drawn
  expect drawn.starts_with("translate(0.0 0.0)")
}

test "a timeout and a fare from the report can be tried too" {
  set_time_limit(120s)
  tab = open_first_fare()
  wait(9s)
  tab.click("Try it yourself")
  expect does(tab, "right", 10.0, 0.0, 0.0) and tab.is_visible("Time's up.")
  tab.click("Next fare")
  play(tab, "1 1 1 1 1 1 1 1 1 1")
  report = text_of(tab, ".report, .receipt")
  tab.click(css("[data-fare='2']"))
  tab.click("Try it yourself")
  expect does(tab, "right", 10.0, 0.0, 0.0)
  tab.click("See your report")
  expect text_of(tab, ".report, .receipt") == report
  tab.click(css("[data-fare='3']"))
  expect tab.count(css(".try")) == 0 and is_offered(tab)
}

// The page rounds an angle to a hundredth of a degree.
fn is_drawn_as(pose: Pose, drawn: Pose) -> Bool {
  (pose.x, pose.y) == (drawn.x, drawn.y)
    and (pose.cos - drawn.cos).abs() + (pose.sin - drawn.sin).abs() <= 3
}

test "keys alone load a cab with 1 cm to spare, and the film is then the player's own" {
  set_time_limit(480s)
  lineup = Docket(5).lineup(9)
  tab = open_first_fare()
  play(tab, "1 1 1 1 1 1 1 1 1")
  answer(tab, "1")
  try_cab(tab, "M")
  expect text_of(tab, ".details h3") == "Cab M door 73 cm, cabin 165 × 115 cm"

  // This detour is undone.
  tab.key_down("left")
  for _ in 0..60 { tab.key_repeat("left") }
  tab.key_up("left")
  tab.click("Undo")
  presses = keys_into(lineup, 1)
  press_all(tab, presses[..presses.size - 1])
  expect not tab.has_text(css(".try"), "You got it in.")
  press_all(tab, presses[presses.size - 1..] + ["up", "down", "down"])
  wait(1s)
  expect text_of(tab, ".try strong") == "You got it in."
  expect number_in(tab, ".bay[data-place='1'] .door", "width").is_near(730.0, 0.01)

  // The same keys, with no detour, make this route.
  var expected = Trial.from_pavement(lineup, 1)
  _ = follow(edit expected, stored_way(lineup, 1))
  tab.click("Play")
  expect is_drawn_as(expected.route.poses[0], pose_on_page(tab, 1))
  var rest = expected.route.poses[..], frames = 0
  while tab.is_visible("Pause") {
    wait(100ms)
    if tab.count(css(".trail:not(.faded)")) == 0 { continue }
    drawn = pose_on_page(tab, 1)
    index = rest.find_where(it => is_drawn_as(it, drawn)) else panic("the film has left the route")
    (rest, frames) = (rest[index..], frames + 1)
  }

  expect frames > 50 and is_drawn_as(expected.route.end(), pose_on_page(tab, 1))
  tab.type("Wind the maneuver", "500")
  tab.press_in("Wind the maneuver", "left")
  expect tab.value("Wind the maneuver") == "495" and tab.is_visible("You got it in.")

  // Cab S is 1 cm short. Its door's middle is 5 mm further along.
  try_cab(tab, "S")
  expect text_of(tab, ".details h3") == "Cab S door 72 cm, cabin 160 × 113 cm"
  press_all(tab, List<Text>.filled(5, "shift+left") + presses)
  expect not tab.has_text(css(".try"), "You got it in.") and tab.is_visible("Undo")
}

test "random play in a try breaks nothing" {
  set_time_limit(120s)
  tab = reveal_with("1")
  try_cab(tab, "M")
  tab.run_random_steps(40)
}

test "Q and E work with Caps Lock on" { expect shortcuts.keys_of(KeyEvent { key: "E" }) == "e" }
