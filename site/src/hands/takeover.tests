// Wherever a film is taken over, the keys alone can back the case out to the pavement.
import ../dispatch/docket { Docket }
import ../dispatch/instruments { Instrument }
import ../dispatch/lineup { Lineup }
import ../dispatch/samples { seeded_lineup_and_rng }
import ../rules/fare { Place }
import ../rules/shape { Pose }
import ../rules/way { is_outside }
import ../street/film { Film }
import ../street/layout { short_way_round }
import ./piloting { Stroke, follow, stored_way, strike }
import ./trial { Trial }

// About how far the ends of a case would be from a goal after this stroke, in millimeters.
fn distance(from: Pose, stroke: Stroke, goal: Pose) -> F64 {
  turn = short_way_round(from.radians() + (F64(stroke.turn) / 10.0).to_radians() - goal.radians())
  F64(from.x + stroke.x - goal.x).hypot(F64(from.y + stroke.y - goal.y)).hypot(1000.0 * turn)
}

// Searches for keys that take the case near a goal. It's left where it was if none are found.
fn approach(edit trial: Trial, goal: Pose, edit seen: Set<Pose>) -> Bool {
  from = trial.route.end()
  if trial.route.is_in() or seen.has(from) or seen.size > 200 { return false }
  if distance(from, Stroke {}, goal) < 15.0 { return true }
  seen.add(from)
  strokes =
    [1, -1, 10, -10].flat_map(it => [Stroke { x: it }, Stroke { y: it }, Stroke { turn: it }])
  for stroke in strokes.sorted_by(it => distance(from, it, goal).to_int_clamped()) {
    strike(edit trial, stroke)
    if trial.route.end() == from { continue }
    if approach(edit trial, goal, edit seen) { return true }
    trial.undo()
  }

  false
}

// The player heads back the way that the film came.
fn keys_back_out(lineup: Lineup, place: Place, shown: [Pose]) -> Bool {
  var trial = Trial.taking_over(lineup, place, shown)
  for i in reverse 0..shown.size by 4 {
    var seen = Set<Pose>()
    _ = approach(edit trial, shown[i], edit seen)
    if is_outside(lineup.fare.shape, trial.route.end()) { return true }
  }

  false
}

test "the keys back a case out from wherever a first fare jams, and it's taken over just there" {
  set_time_limit(120s)
  first = 100 * each(0..4)
  for shift in first..first + 100 {
    lineup = Docket(shift).lineup(0)
    for place, offer in lineup.fare.offers {
      if offer.fits() { continue }
      shown = Film(lineup, place).poses
      expect Trial.taking_over(lineup, place, shown).route.poses == shown
      expect (shift, place, keys_back_out(lineup, place, shown)) == (shift, place, true)
    }
  }
}

test "the keys back any case out from any point of any cab's film" {
  set_time_limit(120s)
  (instrument, seed) = (each(Instrument.all), each(0..4))
  var (lineup, rng) = seeded_lineup_and_rng(instrument, 10 + 30 * seed, seed)
  for place in 0..4 {
    // A film goes on a little after the case is in, when it can't be taken over.
    poses = Trial.taking_over(lineup, place, Film(lineup, place).poses).route.poses
    last = if lineup.fare.offers[place].fits() { poses.size - 1 } else { poses.size }
    for size in [rng.between(1, last), last] {
      expect Trial.taking_over(lineup, place, poses[..size]).route.poses == poses[..size]
      expect keys_back_out(lineup, place, poses[..size])
    }
  }
}

// A player's own film has every move that they didn't undo, including a drag that led nowhere.
test "the keys back a case out from wherever it was shoved in the player's own film" {
  set_time_limit(120s)
  (lineup, x) = (Docket(5).lineup(each(0..10)), each(-500, 700))
  place = lineup.fare.answer
  for degrees in 0..360 by 15 {
    var own = Trial.from_pavement(lineup, place)
    own.turn(10 * degrees)
    own.drag(x, 1500)
    if own.route.is_in() { continue }
    (shoved, taken) = (own.route.end(), Trial.taking_over(lineup, place, own.route.poses))
    expect (degrees, keys_back_out(lineup, place, own.route.poses)) == (degrees, true)
    expect distance(taken.route.end(), Stroke {}, shoved) < 20.0
  }
}
