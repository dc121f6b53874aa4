test "the bass comes first and last, and every other case once" (number: ShiftNumber) {
  order = running_order(number)
  expect order.size == fare_count and order[0] == :double_bass and order[9] == :double_bass
  expect Set.of(order).size == Instrument.all.size
}

test "a plain number still names the fares that it always has" {
  docket = Docket.read("5") else panic("a plain number can be read")
  expect List.filled_by(10, round => docket.lineup(round).fare.answer)
    == [1, 3, 2, 2, 3, 2, 3, 0, 3, 1]
  expect docket.code() == "5"
}

test "a code lists every draw once any fare has been replaced" {
  var docket = Docket(5)
  for round in [0, 3, 3] { docket.redraw(round) }
  expect docket.code() == "5.1.0.0.2.0.0.0.0.0.0"
}

test "any docket is read back from its code" (number: ShiftNumber, draws: [Draw; 10]) {
  docket = Docket { number, draws }
  expect Docket.read(docket.code()) == docket
}
