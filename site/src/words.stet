// How the page names and measures things.
import ./dispatch/shift { Credit }
import ./rules/cab { Cab }
import ./rules/fare { Fare, Place, Verdict }
import ./rules/score { Outcome, judge, lean }

const letters: List<Text> = ["S", "M", "L", "XL"]

pub fn letter(place: Place) -> Str { letters[place] }

// Whole centimeters are printed without a decimal point.
pub fn cm(mm: Int) -> Text {
  if mm % 10 == 0 { "{mm / 10} cm" } else { "{(F64(mm) / 10.0).to_fixed(1)} cm" }
}

pub fn cab_figures(cab: Cab) -> Text {
  "door {cm(cab.door)}, cabin {cab.length / 10} × {cm(cab.depth)}"
}

expect cm(740) == "74 cm"
expect cm(4) == "0.4 cm"
expect cab_figures(Cab { door: 700, length: 1500, depth: 1200 }) == "door 70 cm, cabin 150 × 120 cm"

pub fn headline(fare: Fare, pick: Place?) -> Str {
  match judge(fare, pick else return "Time's up.") {
    :spot_on => "Spot on!"
    :hopeful(_) => "Too optimistic."
    :careful(_) => "Too careful."
  }
}

pub fn summary(fare: Fare, pick: Place?) -> Text {
  right = letter(fare.answer)
  place = pick else return "{right} was the one. This fare doesn't count, and you'll get another."
  match judge(fare, place) {
    :spot_on => "{right} is the smallest cab that takes it."
    :hopeful(by) => "{letter(place)} is {cm(by)} too small. {right} was the one."
    :careful(_) => "It fits in {letter(place)}, but {right} would have done."
  }
}

// A few words for a cab's button.
pub fn label(verdict: Verdict) -> Text {
  match verdict {
    :fits(_, spare) => "Fits, {cm(spare)} spare"
    :ruled_out(reason) =>
      "{if reason.gauge is :span(_, _) { "Cabin" } else { "Door" }} {cm(reason.shortfall())} short"
  }
}

pub fn explanation(verdict: Verdict) -> Text {
  reason = match verdict {
    :fits(_, spare) => return "It turns in without touching a thing, with at least {cm(spare)} to spare: it would still do so if the door and the cabin were that much smaller."
    :ruled_out(it) => it
  }

  (needs, has) = (cm(reason.needs), cm(reason.has))
  match reason.gauge {
    :circle(_) => "A solid circle of the case is {needs} across, and the door is {has}. No turning makes a circle narrower."
    :wedge(_) =>
      "A solid triangle of the case is {needs} across at its very narrowest, and the door is {has}."
    :span(_, _) => "The case is {needs} from end to end. Even from corner to corner, the cabin has only {has} for ends that round."
  }
}

pub fn credit_note(credit: Credit, fare: Fare) -> Text {
  match credit {
    :counted => "That goes on your receipt."
    :timed_out => "It doesn't count, because this fare timed out."
    :larger_cab => "It doesn't count, because {letter(fare.answer)} would have done."
    :taken_over => "It doesn't count, because you took over from the film."
    :counted_before => "It doesn't count again, because it's on your receipt already."
  }
}

// Why a case that was let go within 5 cm stays where it is.
pub table no_push_note(verdict: Verdict) -> Str {
  :ruled_out(_) => "No push will do it. This cab is too small."
  :fits(_, _)   => "It won't go in from there. Back it out and try another slant."
}

pub fn outcome_label(outcome: Outcome) -> Text {
  match outcome {
    :spot_on => "Spot on"
    :hopeful(by) => "{cm(by)} too small"
    :careful(by) => "Passed up {cm(by)}"
  }
}

pub fn finding(outcomes: [Outcome]) -> Text {
  match lean(outcomes) {
    mm if mm > 0 => "On average, you see {cm(mm)} of room that isn't there."
    mm if mm < 0 => "On average, you overlook {cm(-mm)} of room that's there."
    else => "On average, you see just the room that's there."
  }
}

// The class that colors an outcome.
pub table tone(outcome: Outcome) -> Literal {
  :spot_on    => "spot-on"
  :hopeful(_) => "hopeful"
  :careful(_) => "careful"
}
