fn answer_rightly(edit shift: Shift) {
  lineup = shift.ask()
  shift.answer(lineup.fare.answer)
}

test "the right cab has less to spare with every fare, from 10 cm down to 1" {
  var shift = Shift(Docket(each(0, 4321, 999_999)))
  while not shift.is_over() { answer_rightly(edit shift) }
  spares = shift.rounds.map(round => match round.lineup.fare.offers[round.pick].verdict {
    :fits(_, spare) => spare
    :ruled_out(_) => 0
  })

  expect spares == [100, 90, 80, 70, 60, 50, 40, 30, 20, 10]
  expect shift.outcomes() == List.filled(10, Outcome.spot_on)
}

test "a timeout brings a new fare, and leaves the later ones as they were" {
  var prompt = Shift(Docket(7)), slow = Shift(Docket(7))
  _ = slow.ask()
  slow.time_out()
  expect slow.rounds.is_empty() and slow.timeouts() == 1
  answer_rightly(edit prompt)
  answer_rightly(edit slow)
  expect slow.rounds[0].lineup.fare.offers != prompt.rounds[0].lineup.fare.offers
  expect slow.ask().fare.offers == prompt.ask().fare.offers
}

test "a replacement isn't the fare that has just been given away" {
  // The ninth fare's first two draws are the same marimba, with the same four cabs.
  var shift = Shift(Docket(47116))
  for _ in 0..8 { answer_rightly(edit shift) }
  cabs = shift.ask().fare.offers.map(offer => offer.cab)
  shift.time_out()
  expect shift.ask().fare.offers.map(offer => offer.cab) != cabs
}
