import ../dispatch/shift { Shift }

test "a film starts where the case waits, and ends at the end of the stored way" {
  lineup = Shift(5).next_lineup()
  place = each(1, 3)
  film = Film(lineup, place)
  :fits(way, _) = lineup.fare.offers[place].verdict else panic("the cab doesn't fit")
  expect film.poses == way
  expect film.at(0.0).case == waiting_position(lineup)
  end = film.at(film.seconds())
  expect end.scene == :loaded and end.shut.is_near(1.0, 0.001)
  expect end.case == Layout(lineup.fare).bay(place).place(position(way[way.size - 1]))
}

test "the door stays open until the case is in, and never shuts on one that's jammed" {
  lineup = Shift(5).next_lineup()
  expect Film(lineup, 1).at(Film(lineup, 1).climax() - 0.01).shut == 0.0
  film = Film(lineup, each(0, 2))
  expect film.at(film.climax()).scene == :jammed and film.at(film.seconds()).shut == 0.0
  expect film.poses.size < best_way(lineup.fare).size
}
