import ./samples { drum, drum_fare, drum_offers, said_not_to_fit, said_to_fit }

fn with_offer(place: Place, offer: Offer) -> Fare? {
  var offers = drum_offers()
  offers[place] = offer
  Fare.checked(drum, offers)
}

test "the answer is the first cab that fits, even if a larger one doesn't" {
  expect drum_fare().answer == 1
  expect with_offer(0, said_to_fit(620, 900))?.answer == 0
  expect with_offer(1, said_not_to_fit(590, 1000))?.answer == 3
}

test "a fare with a wrong label is refused" {
  expect with_offer(0, said_to_fit(550, 900)) is none
  expect with_offer(3, said_not_to_fit(700, 1200)) is none
}

test "a fare whose cabs tie or are out of order is refused" {
  expect with_offer(2, said_to_fit(700, 1000)) is none
  expect with_offer(3, said_to_fit(700, 800)) is none
}

test "a fare needs four cabs, and one that fits" {
  expect Fare.checked(drum, drum_offers()[..3]) is none
  expect Fare.checked(drum, []) is none
  expect Fare.checked(drum, List.filled_by(4, i => said_not_to_fit(550, 900 + 100 * i))) is none
}
