import ./svg { polar }

test "each city has a seat for every four million, close to its own longitude" {
  seats = plan()
  for city in City.all {
    own = seats.filter(seat => seat.city == city)
    expect 4 * (own.size - 1) < city.millions <= 4 * own.size
    expect own.all(seat => (seat.degrees - city.longitude).abs() < 15.0)
  }
}

test "no two people share a seat" {
  seats = plan()
  points = seats.map(seat => polar(row_radius(seat.row), seat.degrees).pair())
  expect Set.of(points).size == seats.size
}

test "the stands are deep behind Asia and sparse along the Pacific" {
  seats = plan()
  expect seats.any(seat => 70.0 < seat.degrees < 120.0 and seat.row >= 20)
  expect seats.count(seat => seat.degrees > 160.0 or seat.degrees < -130.0) < 10
}
