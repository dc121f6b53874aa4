import ./samples {
  checked_drum, drum, drum_fare, drum_offers, said_not_to_fit, said_to_fit, snug_drum,
}

fn with_offer(place: Place, offer: Offer) -> Fare? {
  var offers = drum_offers()
  offers[place] = offer
  checked_drum(offers)
}

test "the answer is the first cab that fits, even if a larger one doesn't" {
  expect drum_fare().answer == 1
  expect with_offer(0, said_to_fit(620, 900))?.answer == 0
  expect with_offer(1, said_not_to_fit(590, 1000))?.answer == 3
}

test "a fare with a wrong label is refused" {
  expect with_offer(0, said_to_fit(550, 900)) is none
  expect with_offer(3, said_not_to_fit(700, 1200)) is none
}

test "a fare is refused unless a cab's spare room is the least that it has in any direction" {
  // The snug cab is 61 cm each way.
  cab = each(
    Cab { door: 640, length: 800, depth: 800 },
    Cab { door: 800, length: 640, depth: 800 },
    Cab { door: 800, length: 800, depth: 640 },
  )

  for spare in [0, 29, 30, 31, 190] {
    fare = with_offer(0, Offer { cab, verdict: :fits(snug_drum().way, spare) })
    expect (fare is not none) == (spare == 30)
  }
}

test "spare room can't be measured from a cab that the case doesn't get into" {
  // The figures add up, but the drum is 60 cm across.
  snug = Snug { ..snug_drum(), cab: Cab { door: 590, length: 610, depth: 610 } }
  var offers = drum_offers()
  offers[1].verdict = :fits(snug.way, 40)
  offers[3].verdict = :fits(snug.way, 110)
  expect Fare.checked(drum, offers, snug) is none
}

test "a cab that's roomy enough is still refused if its own way goes through the wall" {
  way: List<Pose> = [Pose(900.0, -400.0, 0.0), Pose(900.0, 305.0, 0.0), Pose(305.0, 305.0, 0.0)]
  expect with_offer(3, Offer { ..said_to_fit(700, 1300), verdict: :fits(way, 90) }) is none
}

test "a fare whose cabs tie or are out of order is refused" {
  expect with_offer(2, said_to_fit(700, 1000)) is none
  expect with_offer(3, said_to_fit(700, 800)) is none
}

test "a fare needs four cabs, and one that fits" {
  expect checked_drum(drum_offers()[..3]) is none
  expect checked_drum([]) is none
  expect checked_drum(List.filled_by(4, i => said_not_to_fit(550, 900 + 100 * i))) is none
}
