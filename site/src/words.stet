// How the page names and measures things.
import ./rules/cab { Cab }
import ./rules/fare { Place }

const letters: List<Text> = ["S", "M", "L", "XL"]

pub fn letter(place: Place) -> Str { letters[place] }

// Whole centimeters are printed without a decimal point.
pub fn cm(mm: Int) -> Text {
  if mm % 10 == 0 { "{mm / 10} cm" } else { "{(F64(mm) / 10.0).to_fixed(1)} cm" }
}

pub fn cab_figures(cab: Cab) -> Text {
  "door {cm(cab.door)}, cabin {cab.length / 10} × {cm(cab.depth)}"
}

expect cm(740) == "74 cm"
expect cm(4) == "0.4 cm"
expect cab_figures(Cab { door: 700, length: 1500, depth: 1200 }) == "door 70 cm, cabin 150 × 120 cm"
