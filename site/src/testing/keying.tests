// Moves the case with the page's keys.
import test_tabs { BrowserTab }
import ../dispatch/lineup { Lineup }
import ../hands/piloting { Stroke, follow, stored_way }
import ../hands/trial { Trial }
import ../rules/fare { Place }

// The keys that load a cab from the pavement, by its stored way.
pub fn keys_into(lineup: Lineup, place: Place) -> List<Text> {
  var trial = Trial.from_pavement(lineup, place)
  follow(edit trial, stored_way(lineup, place)).map(stroke => key_of(stroke, place))
}

pub fn key_of(stroke: Stroke, place: Place) -> Text {
  (right, down) = if place < 2 { (-stroke.x, -stroke.y) } else { (stroke.x, stroke.y) }
  (amount, less, more) = if right != 0 {
    (right, "left", "right")
  } else if down != 0 {
    (down, "up", "down")
  } else {
    (stroke.turn, "q", "e")
  }

  "{if amount.abs() == 1 { "shift+" } else { "" }}{if amount < 0 { less } else { more }}"
}

pub fn press_all(tab: BrowserTab, keys: [Text]) {
  for key in keys { tab.press(key) }
}
