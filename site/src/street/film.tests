import random
import ../dispatch/docket { Docket }
import ../dispatch/instruments { Instrument }
import ../dispatch/lineup { line_up }
import ../dispatch/seeded { seeded_lineup }
import ../geometry/vector { Vector, center }
import ../hands/piloting { follow, way_to_doorway }
import ../hands/trial { Trial }
import ../rules/way { poses_reached }

test "a film starts where the case waits, and ends at the end of the stored way" {
  lineup = Docket(5).lineup(0)
  place = each(1, 3)
  film = Film(lineup, place)
  :fits(way, _) = lineup.fare.offers[place].verdict else panic("the cab doesn't fit")
  expect film.poses == way
  expect film.at(0.0).case == waiting_position(lineup)
  end = film.at(film.seconds())
  expect end.scene == :loaded and end.shut.is_near(1.0, 0.001)
  expect end.case == Layout(lineup.fare).bay(place).place(position(way[way.size - 1]))
}

test "the door stays open until the case is in, and never shuts on one that's jammed" {
  lineup = Docket(5).lineup(0)
  expect Film(lineup, 1).at(Film(lineup, 1).climax() - 0.01).shut == 0.0
  film = Film(lineup, each(0, 2))
  expect film.at(film.climax()).scene == :jammed and film.at(film.seconds()).shut == 0.0
  expect film.poses.size < lineup.fare.best_way().size
}

test "at 60 frames a second, a film goes through its way in order and skips no stretch of it" {
  instrument = each(Instrument.all)
  var rng = random.new(Int(instrument))
  lineup = line_up(instrument, 10, edit rng)
  for place, offer in lineup.fare.offers {
    (film, bay) = (Film(lineup, place), Layout(lineup.fare).bay(place))
    way = if offer.verdict is :fits(own, _) { own } else { lineup.fare.best_way() }
    var scenes = List<Scene>(), done = 0
    for frame in 0..=(film.seconds() * 60.0).ceil().to_int_clamped() {
      still = film.at(F64(frame) / 60.0)
      if scenes.last() != still.scene { scenes.push(still.scene) }
      if still.scene is :threading | :loaded | :jammed {
        expect done <= still.poses_done <= done + 5
        done = still.poses_done
        expect still.case == bay.place(position(way[done]))
      }
    }

    if offer.fits() {
      expect scenes == [:carrying, :threading, :loaded] and done == way.size - 1
    } else {
      expect scenes == [:carrying, :threading, :jammed, :lifting, :measured]

      // It goes as far as it can, and that's never all the way.
      expect done < way.size - 1
      expect poses_reached(lineup.fare.shape, offer.cab, way[done..]) == 1
    }
  }
}

test "an own film has the player's moves and then the push, which eases in within half a second" {
  lineup = Docket(5).lineup(0)
  var trial = Trial.from_pavement(lineup, 1)
  _ = follow(edit trial, way_to_doorway(lineup, 35.0, 830, 30))
  left = trial.route.poses.size - 1
  trial.let_go()
  film = Film.along(trial.route, lineup, trial.pushed)
  var done = List<Int>()
  for frame in 0..=(film.seconds() * 60.0).ceil().to_int_clamped() {
    done.push(film.at(F64(frame) / 60.0).poses_done)
  }

  expect done == done.sorted() and done[0] == 0 and done.last() == left + 30

  // Each of the push's poses is a millimeter, and there's a look every twentieth of a second.
  stills = List.filled_by(11, i => film.at(film.threading_end() + F64(i) * 0.0501))
  expect stills.map(it => it.poses_done - left) == [0, 1, 5, 11, 18, 24, 28, 30, 30, 30, 30]
  for still in stills { expect (still.shut > 0.0) == (still.poses_done == left + 30) }
}

// Where a point of the case is at this moment, in the frame of the cab in this place.
fn seen_from(layout: Layout, place: Place, still: Still, point: Vector) -> Vector {
  bay = layout.bay(place)
  (still.case.apply(point) - bay.at).turned_by(Vector.at_angle(-bay.radians))
}

test "an alphorn isn't swung through the side of its cab as it's carried to the door" {
  lineup = Docket(5).lineup(7)
  still = Film(lineup, 0).at(0.56)
  expect lineup.passenger.instrument == :alphorn and still.scene == :carrying
  for disc in lineup.fare.shape.discs() {
    at = seen_from(Layout(lineup.fare), 0, still, center(disc))
    expect at.y + F64(disc.radius) < -50.0
  }
}

// The stored way answers for the cab that's filmed, from its first pose on. This covers the rest.
test "until it's lifted, a case touches no cab on its walk, nor the far row on its way in" {
  set_time_limit(120s)
  (instrument, seed) = (each(Instrument.all), each(0..10))
  lineup = seeded_lineup(instrument, 10 + 10 * seed, seed)
  (layout, discs) = (Layout(lineup.fare), lineup.fare.shape.discs())
  for place in 0..4 {
    film = Film(lineup, place)
    var before = film.at(0.0)
    for hundredth in 0..=(film.climax() * 100.0).ceil().to_int_clamped() {
      still = film.at(F64(hundredth) / 100.0)
      rows: List<Place> = if still.scene == :carrying { [0, 3] } else { [3 - place] }
      for row in rows {
        expect discs.all(
          disc => seen_from(layout, row, still, center(disc)).y + F64(disc.radius) < -50.0
        )
      }

      // Nor does it get past anything by jumping.
      expect (still.case.at - before.case.at).length() < 80.0
      before = still
    }
  }
}
