import random { Rng }
import ../dispatch/docket { Docket }
import ../dispatch/instruments { Instrument }
import ../dispatch/lineup { Lineup }
import ../dispatch/search { room_taken }
import ../dispatch/seeded { seeded_lineup, seeded_lineup_and_rng }
import ../geometry/outline { Outline }
import ../geometry/position { short_way_round }
import ../rules/cab { Cab }
import ../rules/fare { Place }
import ./piloting { follow, sticks_out, stored_way, way_to_doorway }
import ./trial { Trial }

fn degrees_between(from: Pose, to: Pose) -> F64 {
  short_way_round(to.radians() - from.radians()).to_degrees()
}

// With an `out` of 0, it's pushed in until it meets the far wall.
fn bass_in_doorway(lineup: Lineup, place: Place, slant: F64, x: Int, out: Int) -> Trial {
  var trial = Trial.from_pavement(lineup, place)
  _ = follow(edit trial, way_to_doorway(lineup, slant, x, out))
  trial
}

test "with room to spare, the bass is slid straight in, from 5 cm out and no further" {
  out = each(1, 30, 50, 51, 60)
  var trial = bass_in_doorway(Docket(5).lineup(0), 1, 35.0, 830, out)
  left = trial.route.end()
  expect sticks_out(trial.route.fare.shape, left) == out
  trial.let_go()
  expect trial.route.end() == Pose { ..left, y: left.y + (if out <= 50 { out } else { 0 }) }
  expect trial.route.is_in() == (out <= 50)
}

test "a bass that has met the far wall is turned about two degrees, and its marks go" {
  var trial = bass_in_doorway(Docket(5).lineup(9), 1, 33.0, 800, 0)
  left = trial.route.end()
  expect sticks_out(trial.route.fare.shape, left) == 38 and not trial.stops.is_empty()
  trial.let_go()
  expect trial.route.is_in() and trial.stops.is_empty()
  expect degrees_between(left, trial.route.end()).is_near(-1.9, 0.01)
}

test "in a cab that's 1 cm short, the bass stays where it's left, though it's near enough" {
  var trial = bass_in_doorway(Docket(5).lineup(9), 0, 32.5, 781, 0)
  left = trial.route.poses
  expect 40 < sticks_out(trial.route.fare.shape, trial.route.end()) <= 50
  trial.let_go()
  expect trial.route.poses == left
}

test "any case that has followed its stored way to within 5 cm is pushed in" {
  set_time_limit(120s)
  lineup = seeded_lineup(each(Instrument.all), 10, each(0..2))
  for place, offer in lineup.fare.offers {
    if not offer.fits() { continue }
    way = stored_way(lineup, place)
    for i, pose in way {
      if not 0 < sticks_out(lineup.fare.shape, pose) <= 55 { continue }
      var trial = Trial.taking_over(lineup, place, way[..=i])
      trial.let_go()
      expect trial.route.is_in() == (sticks_out(lineup.fare.shape, pose) <= 50)
    }
  }
}

// A plain model in floats, for a case that's `padding` fatter all round and lies against the far
// wall. It has how far out that is at each tenth of a degree, or none where the cab has no room.
fn overhangs(lineup: Lineup, cab: Cab, padding: F64) -> List<F64?> {
  outline = Outline(lineup.fare.shape, padding)
  List.filled_by(3600, notches => {
    turned = outline.turned((F64(notches) / 10.0).to_radians())
    y = F64(cab.depth) - turned.heights().high
    room = try room_taken(turned, y)
    if room.door > F64(cab.door) or room.length > F64(cab.length) { return none }
    -y - turned.heights().low - padding
  })
}

fn notches_needed(model: [F64?], from: Int, sense: Int) -> Int? {
  for notches in 0..1800 {
    out = try model[(from + sense * notches).floor_mod(3600)]
    if out > 50.0 { return none }
    if out <= -5.0 { return notches }
  }

  none
}

// The case comes from the pavement by its stored way, and wanders about the doorway at random.
test "wherever a plain model has a way in, the musician finds one, in short steps" {
  set_time_limit(120s)
  var (lineup, rng) = seeded_lineup_and_rng(each(Instrument.all), 10, each(0..3))
  shape = lineup.fare.shape
  var pushes = 0
  for place, offer in lineup.fare.offers {
    if not offer.fits() { continue }
    model = overhangs(lineup, offer.cab, 5.0)
    var trial = Trial.taking_over(
      lineup,
      place,
      stored_way(lineup, place).filter(it => sticks_out(shape, it) > 80),
    )
    for _ in 0..150 {
      wander(edit trial, edit rng)
      var pushed = copy trial
      pushed.let_go()
      from = (trial.route.end().radians().to_degrees() * 10.0).round().to_int_clamped()
      if sticks_out(shape, trial.route.end()) > 50 {
        expect pushed.route.poses == trial.route.poses
      } else if [1, -1].filter_map(sense => notches_needed(model, from, sense)).min()
          is some(needed) {
        expect pushed.route.is_in()
        expect degrees_between(trial.route.end(), pushed.route.end()).abs()
          <= F64(needed + 1) / 10.0
        poses = pushed.route.poses
        for i in trial.route.poses.size..poses.size {
          expect (poses[i].x - poses[i - 1].x).abs() + (poses[i].y - poses[i - 1].y).abs() <= 10
        }

        pushes += 1
      }
    }
  }

  expect pushes >= 20
}

// It never leaves the case in, or far out.
fn wander(edit trial: Trial, edit rng: Rng) {
  from = trial.route.end()
  trial.begin_move()
  if rng.chance(0.5) {
    trial.turn(rng.between(-40, 40))
  } else {
    deeper = sticks_out(trial.route.fare.shape, from) - rng.between(1, 60)
    trial.drag(from.x + rng.between(-150, 150), from.y + deeper)
  }

  if trial.route.is_in() or sticks_out(trial.route.fare.shape, trial.route.end()) > 100 {
    trial.undo()
  }
}
