// Steps that the page tests share.
import test_tabs { BoundingBox, BrowserTab, css, open_blank_tab, open_tab, wait }
import ./dispatch/docket { Docket, fare_count }
import ./dispatch/lineup { Lineup }
import ./hands/piloting { Stroke, follow, stored_way }
import ./hands/trial { Trial }
import ./rules/fare { Place }
import ./rules/shape { Pose }
import ./rules/vector { Vector }
import ./street/layout { Position }
import ./words { letter }

// Shift 5 opens with a bass that's 70 cm across and 184 cm long, and these cabs:
//
//     S   door 88, cabin 148 × 122   too small inside
//     M   door 85, cabin 172 × 134   the answer
//     L   door 60, cabin 196 × 146   too narrow at the door
//     XL  door 92, cabin 220 × 158   fits
pub fn open_shift() -> BrowserTab { open_muted("/?shift=5") }

// Sound would move a test from the simulated browser to Chromium, which is much slower.
pub fn open_muted(address: Str, browser: Str = "tab") -> BrowserTab {
  tab = open_tab(address, browser: browser)
  tab.store(:local, "settings", `{"is_muted": true}`)
  tab.set_frame_rate(10)
  tab
}

// Phones held both ways and short laptop windows, on both sides of each break in the styles.
pub const window_sizes: List<(Int, Int)> = [
  (320, 500), (375, 553), (390, 664), (360, 720), (430, 721), (760, 900), (568, 280), (667, 330),
  (844, 340), (844, 400), (844, 401), (932, 430), (1024, 520), (1024, 521),
]

pub fn open_first_fare() -> BrowserTab {
  tab = open_shift()
  tab.click("Hail a cab")
  wait(1s)
  tab
}

pub fn click_cab(tab: BrowserTab, letter: Str) {
  place = ["S", "M", "L", "XL"].find(letter) else panic("there's no cab {letter}")
  tab.click(css(".cab:nth-child({place + 1})"))
}

// Answers the first fare with this key, and stops at the verdict.
pub fn reveal_with(key: Str) -> BrowserTab {
  tab = open_first_fare()
  tab.press(key)
  tab.click("Skip ahead")
  tab
}

// Plays these picks on a small touch screen, and stops at the next fare's verdict.
pub fn reveal_on_a_phone(picks: Str) -> BrowserTab {
  tab = open_blank_tab()
  tab.add_touch_screen()
  tab.resize(375, 553)
  tab.visit("/?shift=5")
  tab.store(:local, "settings", `{"is_muted": true}`)
  tab.set_frame_rate(10)
  tab.click("Hail a cab")
  if picks != "" { play(tab, picks) }
  wait(1s)
  tab.press("1")
  tab.click("Skip ahead")
  tab
}

// Starts a try from the pavement.
pub fn try_cab(tab: BrowserTab, letter: Str) {
  click_cab(tab, letter)
  tab.click("Try it yourself")
}

// The keys that load a cab from the pavement, by its stored way.
pub fn keys_into(lineup: Lineup, place: Place) -> List<Text> {
  var trial = Trial.from_pavement(lineup, place)
  follow(edit trial, stored_way(lineup, place)).map(stroke => key_of(stroke, place))
}

pub fn key_of(stroke: Stroke, place: Place) -> Text {
  (right, down) = if place < 2 { (-stroke.x, -stroke.y) } else { (stroke.x, stroke.y) }
  (amount, less, more) = if right != 0 {
    (right, "left", "right")
  } else if down != 0 {
    (down, "up", "down")
  } else {
    (stroke.turn, "q", "e")
  }

  "{if amount.abs() == 1 { "shift+" } else { "" }}{if amount < 0 { less } else { more }}"
}

pub fn press_all(tab: BrowserTab, keys: [Text]) {
  for key in keys { tab.press(key) }
}

// Points at whatever is on top, at these shares of the way across and down a box on the screen.
pub fn point_in(tab: BrowserTab, box: BoundingBox, across: F64, down: F64) {
  page = tab.bounding_box(css("main"))
  tab.point_at(css("main"), box.x + box.width * across - page.x, box.y + box.height * down - page.y)
}

pub fn text_of(tab: BrowserTab, selector: Str) -> Text { tab.texts(css(selector)).join(" | ") }

pub fn number_in(tab: BrowserTab, selector: Str, attribute: Str) -> F64 {
  (tab.attribute(css(selector), attribute) else "").to_float()
    else panic("{selector} has no {attribute}")
}

// Reads a transform of the form "translate(X Y) rotate(DEGREES)".
pub fn drawn_position(tab: BrowserTab, selector: Str) -> Position {
  text = tab.attribute(css(selector), "transform") else ""
  numbers = text.replace("(", " ").replace(")", " ").words().list().filter_map(it => it.to_float())
  Position { at: Vector { x: numbers[0], y: numbers[1] }, radians: numbers[2].to_radians() }
}

// Where the case is drawn, in the frame of the cab in this place.
pub fn pose_on_page(tab: BrowserTab, place: Int) -> Pose {
  (case, bay) = (drawn_position(tab, ".luggage"), drawn_position(tab, ".bay[data-place='{place}']"))
  at = (case.at - bay.at).turned_by(Vector.at_angle(-bay.radians))
  Pose(at.x, at.y, case.radians - bay.radians)
}

// Answers one fare, and stops at its verdict.
pub fn answer(tab: BrowserTab, key: Str) {
  wait(1s)
  tab.press(key)
  tab.click("Skip ahead")
}

// Answers each fare in turn with these keys. Shift 5's answers are 2 4 3 3 4 3 4 1 4 2.
pub fn play(tab: BrowserTab, keys: Str) {
  for key in keys.split(' ') {
    answer(tab, key)
    tab.click(css(".onward"))
  }
}

// Lets the meter run out, and goes on to the replacement.
pub fn run_out(tab: BrowserTab) {
  wait(10s)
  tab.click("Next fare")
}

// What the first screen says of a kept shift or a link, and its buttons.
pub fn offer_on(tab: BrowserTab) -> Text { text_of(tab, ".bookmark, .invitation, .panel > button") }

pub fn under_way(next: Int) -> Text {
  "Your shift is under way. Fare {next} of 10 is next. | Carry on | Play a new shift"
}

// The case and the four cabs that are on the street, with their figures.
pub fn fare_on(tab: BrowserTab) -> Text {
  tab.attribute(css(".street"), "aria-label") else panic("the street has no label")
}

// A receipt has no line for timeouts unless there were some.
pub fn timeouts_on(tab: BrowserTab) -> Int {
  line = tab.texts(css(".receipt div", showing: "Ran out of time")).first() else return 0
  (line.strip_prefix("Ran out of time ") else "").to_int() else panic("{line} has no count")
}

// The address in a report's challenge, without its site.
pub fn challenge_link(tab: BrowserTab) -> Text {
  tab.click("Challenge a friend")
  "/?{(tab.copied() else "").cut('?').1 else panic("no link was copied")}"
}

// Plays shift 5, which has every case, and looks at each fare once its answer has been picked. With
// less motion, the film is at its end by then, and nothing is still moving.
pub fn at_each_fare(look: fn(BrowserTab, Lineup)) {
  tab = open_first_fare()
  tab.set_reduced_motion(true)
  for round in 0..fare_count {
    lineup = Docket(5).lineup(round)
    click_cab(tab, letter(lineup.fare.answer))
    look(tab, lineup)
    tab.click(css(".onward"))
    wait(1s)
  }
}
