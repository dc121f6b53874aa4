import random { Rng }
import ../dispatch/docket { Docket }
import ../dispatch/instruments { Instrument }
import ../dispatch/seeded { seeded_lineup, seeded_lineup_and_rng }
import ./piloting { Stroke, follow, stored_way, strike }
import ./sticking { up_to_jam }

test "every cab that's labeled possible can be loaded with the keys, and no other" {
  set_time_limit(120s)
  lineup = seeded_lineup(each(Instrument.all), 10, each(0..4))
  for place, offer in lineup.fare.offers {
    var trial = Trial.from_pavement(lineup, place)
    _ = follow(
      edit trial,
      stored_way(lineup, if offer.fits() { place } else { lineup.fare.answer }),
    )
    expect trial.route.is_in() == offer.fits()
  }
}

test "on the pavement, the case can be turned right round, and comes back to just where it was" {
  (lineup, place) = (seeded_lineup(each(Instrument.all), 10, 0), each(0, 3))
  var trial = Trial.from_pavement(lineup, place)
  start = trial.route.end()
  for _ in 0..900 { trial.turn(1) }
  expect (trial.route.end().cos, trial.route.end().sin) == (-start.sin, start.cos)
  for _ in 0..270 { trial.turn(10) }
  expect trial.route.end() == start
}

test "a push that's blocked goes on until it's 3 mm from the wall, however long it is" {
  // The bass's round end is 92 cm from its middle, and the cab's side is at y = -5 cm.
  lineup = Docket(5).lineup(0)
  var trial = Trial.taking_over(lineup, 2, [Pose(1200.0, -1100.0, F64(-90).to_radians())])
  trial.push(0, each(128, 135, 1800, 1_000_000))
  expect (trial.route.end().x, trial.route.end().y) == (1200, -973)
  expect trial.stops == [Vector { x: 1200.0, y: -50.0 }]
  trial.push(10, 0)
  expect trial.route.end().x == 1210 and trial.stops.is_empty()
}

fn random_stroke(edit rng: Rng) -> Stroke {
  amount = [1, -1, 10, -10][rng.below(4)]
  [Stroke { x: amount }, Stroke { y: amount }, Stroke { turn: amount }][rng.below(3)]
}

// Takes over in each cab where its film jams, or else halfway through.
fn in_a_tight_spot(lineup: Lineup, place: Place) -> Trial {
  (fare, offer) = (lineup.fare, lineup.fare.offers[place])
  shown: List<Pose> = match offer.verdict {
    :fits(way, _) => way[..way.size / 2]
    :ruled_out(_) => up_to_jam(fare.shape, offer.cab, fare.best_way())
  }

  Trial.taking_over(lineup, place, shown)
}

test "whatever a key has done, its opposite can back out of" {
  set_time_limit(120s)
  (lineup, place) = (seeded_lineup(each(Instrument.all), 10, 1), each(0..4))
  var trial = in_a_tight_spot(lineup, place), rng = random.new(place)
  for _ in 0..400 {
    (before, stroke) = (trial.route.end(), random_stroke(edit rng))
    strike(edit trial, stroke)
    after = trial.route.end()
    if after == before { continue }
    strike(edit trial, Stroke { x: -stroke.x, y: -stroke.y, turn: -stroke.turn })
    expect trial.route.end() != after
    trial.undo()
  }
}

test "Undo agrees with a plain list of the moves that got somewhere" {
  var trial = in_a_tight_spot(Docket(5).lineup(9), 0), rng = random.new(each(0..5))
  var earlier = List<List<Pose>>()
  for _ in 0..300 {
    before = trial.route.poses
    if rng.chance(0.35) {
      trial.undo()
      expect trial.route.poses == (earlier.pop() else before)
    } else {
      strike(edit trial, random_stroke(edit rng))
      if rng.chance(0.3) { trial.push(0, -3) }
      if trial.route.poses != before { earlier.push(before) }
    }

    expect trial.can_undo() == not earlier.is_empty()
  }
}

// Fare 1's bass, by cab L, whose door is 60 cm and whose cabin is 196 by 146.
fn bass_by_narrow_door(x: F64, y: F64, degrees: F64) -> Trial {
  Trial.taking_over(Docket(5).lineup(0), 2, [Pose(x, y, degrees.to_radians())])
}

test "a round end that's dragged at a narrow door wedges between both posts, and backs out" {
  (x, y) = each((300, 730), (980, 730), (980, 160), (-200, 5000))
  var trial = bass_by_narrow_door(300.0, each(-1180.0, -1000.0), -90.0)
  trial.drag(x, y)

  // With its clearance the end has a radius of 35.2 cm, so its center stops 18.4 cm short of the
  // cab's side, and its tip is 16.6 cm past it.
  wedged = trial.route.end()
  expect wedged.x == 300 and wedged.y + 920 == -50 + 165
  expect trial.stops.sorted_by(it => it.x.to_int_clamped())
    == [Vector { x: 0.0, y: -50.0 }, Vector { x: 600.0, y: -50.0 }]
  trial.drag(x + 50, y + 2000)
  expect trial.route.end() == wedged and trial.stops.size == 2
  trial.drag(300, -1200)
  expect trial.route.end() == Pose { ..wedged, y: -1200 } and trial.stops.is_empty()
}

test "a case that's dragged at a slant slides along the cab's side" {
  (x, along) = each((1530, 200), (1800, -200), (-930, -200), (1530, 3))
  var trial = bass_by_narrow_door(F64(x), -403.0, 0.0)
  trial.drag(x + along, -203)
  expect (trial.route.end().x, trial.route.end().y) == (x + along, -403)
  expect trial.stops == [Vector { x: F64(x + along - 570), y: -50.0 }]
}

test "a straight side slides past a post, at whatever slant it lies" {
  // The neck is in the door, and is pulled sideways against a post and a little outward. If it
  // leaned the other way, it would hook on.
  degrees = F64(each(90, 97, 104, 111))
  var trial = bass_by_narrow_door(300.0 - 700.0 * degrees.to_radians().cos(), -1180.0, degrees)
  trial.drag(trial.route.end().x, -900)
  trial.drag(trial.route.end().x + 50, -650)
  trial.drag(900, -650)
  expect trial.stops.size == 1 and trial.stops[0].x == 600.0
  trial.drag(1500, -1150)
  expect (trial.route.end().x, trial.route.end().y) == (1500, -1150)
}

// Whether the move was seen to be blocked.
fn move_at_random(edit trial: Trial, edit rng: Rng) -> Bool {
  (from, reach) = (trial.route.end(), [5, 40, 300, 3000][rng.below(4)])
  (x, y) = (from.x + rng.between(-reach, reach), from.y + rng.between(-reach, 2 * reach))
  trial.begin_move()
  match rng.below(3) {
    0 => {
      trial.drag(x, y)
      return (trial.route.end().x, trial.route.end().y) != (x, y)
    }
    1 => trial.turn(rng.between(-reach, reach) / 3)
    else => strike(edit trial, random_stroke(edit rng))
  }

  not trial.stops.is_empty()
}

test "thousands of random drags, turns and keys don't load a cab that's 1 cm short" {
  set_time_limit(120s)
  var rng = random.new(each(0..10))
  var trial = in_a_tight_spot(Docket(5).lineup(9), 0), blocked = 0
  for _ in 0..500 {
    if move_at_random(edit trial, edit rng) { blocked += 1 }
    expect not trial.route.is_in()
  }

  expect blocked > 100
}

test "wherever a case is taken, what stops it is marked, and it's never stuck" {
  set_time_limit(120s)
  (lineup, place) = (seeded_lineup(each(Instrument.all), 10, 2), each(0..4))
  var trial = in_a_tight_spot(lineup, place), rng = random.new(place)
  for _ in 0..150 {
    is_blocked = move_at_random(edit trial, edit rng)
    if trial.route.is_in() { return }
    if is_blocked { expect not trial.stops.is_empty() }

    // The last step can always be taken back by hand.
    var back = copy trial
    (at, before) = (back.route.end(), back.route.poses[back.route.poses.size - 2])
    if at.x == before.x and at.y == before.y or at.cos != before.cos or at.sin != before.sin {
      continue
    }

    back.drag(before.x, before.y)
    expect back.route.end() == before
  }
}

test "a saxophone that's dragged to the very edge of the clearance can be dragged away again" {
  var (lineup, rng) = seeded_lineup_and_rng(:saxophone, 100, 1059)
  var trial = in_a_tight_spot(lineup, 0)
  jammed = trial.route.end()
  trial.drag(jammed.x + rng.between(-300, 300), jammed.y + rng.between(-100, 400))
  shoved = trial.route.end()
  trial.drag(shoved.x - 70, shoved.y - 70)
  expect trial.route.end().y < shoved.y - 20
}
