import ../rules/measure { girth }

test "a case is scaled, and its widest circle stays a whole number of centimeters" {
  expect girth(Instrument.double_bass.case()) == 740
  expect girth(Instrument.double_bass.case(percent: 95)) == 700
}

test "every case is in one piece" (instrument: Instrument) {
  parts = instrument.case().parts
  for i in 1..parts.size {
    earlier = Shape { parts: parts[..i] }.discs()
    expect parts[i].discs().any(disc => earlier.any(other => overlap(disc, other)))
  }
}

fn overlap(a: Disc, b: Disc) -> Bool {
  F64(a.x - b.x).hypot(F64(a.y - b.y)) < F64(a.radius + b.radius)
}
