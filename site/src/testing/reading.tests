// Reads back what the page says and draws.
import test_tabs { BrowserTab, css }
import ../geometry/position { Position }
import ../geometry/shape { Pose }
import ../geometry/vector { Vector }

pub fn text_of(tab: BrowserTab, selector: Str) -> Text { tab.texts(css(selector)).join(" | ") }

pub fn number_in(tab: BrowserTab, selector: Str, attribute: Str) -> F64 {
  (tab.attribute(css(selector), attribute) else "").to_float()
    else panic("{selector} has no {attribute}")
}

pub fn case_at(tab: BrowserTab) -> Text { tab.attribute(css(".luggage"), "transform") else "" }

// Reads a transform of the form "translate(X Y) rotate(DEGREES)".
pub fn drawn_position(tab: BrowserTab, selector: Str) -> Position {
  text = tab.attribute(css(selector), "transform") else ""
  numbers = text.replace("(", " ").replace(")", " ").words().list().filter_map(it => it.to_float())
  Position { at: Vector { x: numbers[0], y: numbers[1] }, radians: numbers[2].to_radians() }
}

// Where the case is drawn, in the frame of the cab in this place.
pub fn pose_on_page(tab: BrowserTab, place: Int) -> Pose {
  (case, bay) = (drawn_position(tab, ".luggage"), drawn_position(tab, ".bay[data-place='{place}']"))
  at = (case.at - bay.at).turned_by(Vector.at_angle(-bay.radians))
  Pose(at.x, at.y, case.radians - bay.radians)
}

// Whether all that matches is inside a window of this size, with no scrolling.
pub fn is_in_view(tab: BrowserTab, selector: Str, width: Int, height: Int) -> Bool {
  tab.bounding_boxes(css(selector)).all(box => {
    box.x >= 0.0
      and box.x + box.width <= F64(width) + 0.5
      and box.y >= 0.0
      and box.y + box.height <= F64(height) + 0.5
  })
}

// The cab whose film or try is showing.
pub fn watched(tab: BrowserTab) -> Text { text_of(tab, ".cab.watched strong") }

// What a try says in place of its hint, if anything.
pub fn said(tab: BrowserTab) -> Text { text_of(tab, ".try p > *") }

pub const counted = "You got it in. | That goes on your receipt."

// What the first screen says of a kept shift or a link, and its buttons.
pub fn offer_on(tab: BrowserTab) -> Text { text_of(tab, ".bookmark, .invitation, .panel > button") }

pub fn under_way(next: Int) -> Text {
  "Your shift is under way. Fare {next} of 10 is next. | Carry on | Play a new shift"
}

// The case and the four cabs that are on the street, with their figures.
pub fn fare_on(tab: BrowserTab) -> Text {
  tab.attribute(css(".street"), "aria-label") else panic("the street has no label")
}

// Goes through the fares of a report, and returns each one with its pick.
pub fn answers_on(tab: BrowserTab) -> List<(Text, Text)> {
  var answers = List<(Text, Text)>()
  for fare in 1..=10 {
    tab.click(css("[data-fare='{fare}']"))
    answers.push((fare_on(tab), watched(tab)))
    tab.click("See your report")
  }

  answers
}

pub fn picks_on(tab: BrowserTab) -> Text { answers_on(tab).map(((_, pick)) => pick).join(" ") }

// A receipt has no line for timeouts unless there were some.
pub fn timeouts_on(tab: BrowserTab) -> Int {
  line = tab.texts(css(".receipt div", showing: "Ran out of time")).first() else return 0
  (line.strip_prefix("Ran out of time ") else "").to_int() else panic("{line} has no count")
}

// The address in a report's challenge, without its site.
pub fn challenge_link(tab: BrowserTab) -> Text {
  tab.click("Challenge a friend")
  "/?{(tab.copied() else "").cut('?').1 else panic("no link was copied")}"
}
