fn answer_rightly(edit shift: Shift) {
  lineup = shift.next_lineup()
  pick = lineup.fare.answer
  shift.record(Round { lineup, pick })
}

test "the right cab has less to spare with every fare, from 10 cm down to 1" {
  var shift = Shift(each(0, 4321, 999_999))
  while not shift.is_over() { answer_rightly(edit shift) }
  spares = shift.rounds.map(round => match round.lineup.fare.offers[round.pick].verdict {
    :fits(_, spare) => spare
    :ruled_out(_) => 0
  })

  expect spares == [100, 90, 80, 70, 60, 50, 40, 30, 20, 10]
  expect shift.outcomes() == List.filled(10, Outcome.spot_on)
}

test "the bass comes first and last, and every other case once" (number: ShiftNumber) {
  order = running_order(number)
  expect order.size == fare_count and order[0] == :double_bass and order[9] == :double_bass
  expect Set.of(order).size == Instrument.all.size
}

test "a timeout brings a new fare, and leaves the later ones as a friend would get them" {
  var prompt = Shift(7), slow = Shift(7)
  slow.time_out()
  expect slow.rounds.is_empty() and slow.timeouts == 1
  expect slow.next_lineup().fare.offers != prompt.next_lineup().fare.offers
  answer_rightly(edit prompt)
  answer_rightly(edit slow)
  expect slow.next_lineup().fare.offers == prompt.next_lineup().fare.offers
}
