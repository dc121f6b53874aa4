import ./samples { checked_drum, drum_fare, said_to_fit }

test "a pick is judged by the cab that was picked, or by the one that was passed up" {
  outcomes = List.filled_by(4, pick => judge(drum_fare(), pick))
  expect outcomes == [:hopeful(50), :spot_on, :hopeful(30), :careful(20)]
}

test "a careful pick is measured by the roomiest cab that was passed up" {
  offers = [
    said_to_fit(620, 900), said_to_fit(690, 1000), said_to_fit(640, 1100), said_to_fit(800, 1200),
  ]
  fare = checked_drum(offers) else panic("the fare is refused")
  expect judge(fare, 3) == :careful(80)
}

// These misses, and enough hits to make ten.
fn ten(misses: [Outcome]) -> List<Outcome> {
  misses + List.filled(10 - misses.size, Outcome.spot_on)
}

test "the lean is the average over every fare, and no miss counts for more than 10 cm" {
  expect lean(ten([:hopeful(50), :hopeful(30), :careful(20)])) == 6
  expect lean(ten([:hopeful(440)])) == 10
  expect lean(ten([:careful(440)])) == -10
  expect lean([]) == 0
}

test "each kind of packer starts where it should" {
  expect packer(ten([])) == :surveyor
  expect packer(ten([:hopeful(30)])) == :realist
  expect packer(ten([:hopeful(40)])) == :optimist
  expect packer(ten([:hopeful(100), :hopeful(90)])) == :optimist
  expect packer(ten([:hopeful(100), :hopeful(100)])) == :dreamer
  expect packer(ten([:careful(30)])) == :realist
  expect packer(ten([:careful(40)])) == :worrier
  expect packer(ten([:careful(100), :careful(100)])) == :pessimist
  expect packer(ten(List.filled(3, Outcome.careful(50)) + List.filled(3, Outcome.hopeful(50))))
    == :gambler
}
