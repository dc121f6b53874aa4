import random { Rng }
import ../dispatch/docket { Docket }
import ../dispatch/instruments { Instrument }
import ../dispatch/lineup { line_up }
import ../street/film { Film }
import ./piloting { Stroke, follow, stored_way, strike }

fn tightest(instrument: Instrument, seed: Int) -> Lineup {
  var rng = random.stream(seed, Int(instrument))
  line_up(instrument, 10, edit rng)
}

test "every cab that's labeled possible can be loaded with the keys, and no other" {
  set_time_limit(120s)
  lineup = tightest(each(Instrument.all), each(0..4))
  for place, offer in lineup.fare.offers {
    var trial = Trial.from_pavement(lineup, place)
    _ = follow(
      edit trial,
      stored_way(lineup, if offer.fits() { place } else { lineup.fare.answer }),
    )
    expect trial.route.is_in() == offer.fits()
  }
}

test "on the pavement, the case can be turned right round, and comes back to just where it was" {
  (lineup, place) = (tightest(each(Instrument.all), 0), each(0, 3))
  var trial = Trial.from_pavement(lineup, place)
  start = trial.route.end()
  for _ in 0..900 { trial.turn(1) }
  expect (trial.route.end().cos, trial.route.end().sin) == (-start.sin, start.cos)
  for _ in 0..270 { trial.turn(10) }
  expect trial.route.end() == start
}

test "a push that's blocked goes on until it's 3 mm from the wall, however long it is" {
  // The bass's round end is 92 cm from its middle, and the cab's side is at y = -5 cm.
  lineup = Docket(5).lineup(0)
  var trial = Trial.taking_over(lineup, 2, [Pose(1200.0, -1100.0, F64(-90).to_radians())])
  trial.push(0, each(128, 135, 1800, 1_000_000))
  expect (trial.route.end().x, trial.route.end().y) == (1200, -973)
}

fn random_stroke(edit rng: Rng) -> Stroke {
  amount = [1, -1, 10, -10][rng.below(4)]
  [Stroke { x: amount }, Stroke { y: amount }, Stroke { turn: amount }][rng.below(3)]
}

// Takes over in each cab where its film jams, or else halfway through.
fn in_a_tight_spot(lineup: Lineup, place: Place) -> Trial {
  film = Film(lineup, place)
  shown = if film.exhibit is none { film.poses.size / 2 } else { film.poses.size }
  Trial.taking_over(lineup, place, film.poses[..shown])
}

test "whatever a key has done, its opposite can back out of" {
  set_time_limit(120s)
  (lineup, place) = (tightest(each(Instrument.all), 1), each(0..4))
  var trial = in_a_tight_spot(lineup, place), rng = random.new(place)
  for _ in 0..400 {
    (before, stroke) = (trial.route.end(), random_stroke(edit rng))
    strike(edit trial, stroke)
    after = trial.route.end()
    if after == before { continue }
    strike(edit trial, Stroke { x: -stroke.x, y: -stroke.y, turn: -stroke.turn })
    expect trial.route.end() != after
    trial.undo()
  }
}

test "Undo agrees with a plain list of the moves that got somewhere" {
  var trial = in_a_tight_spot(Docket(5).lineup(9), 0), rng = random.new(each(0..5))
  var earlier = List<List<Pose>>()
  for _ in 0..300 {
    before = trial.route.poses
    if rng.chance(0.35) {
      trial.undo()
      expect trial.route.poses == (earlier.pop() else before)
    } else {
      strike(edit trial, random_stroke(edit rng))
      if rng.chance(0.3) { trial.push(0, -3) }
      if trial.route.poses != before { earlier.push(before) }
    }

    expect trial.can_undo() == not earlier.is_empty()
  }
}
