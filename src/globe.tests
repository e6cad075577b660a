import ./almanac { Second }

test "from above the North Pole, east runs counterclockwise" {
  expect project(90.0, 0.0).pair() == "0 0"
  expect project(southern_edge, 0.0).pair() == "222 0"
  expect project(southern_edge, 90.0).pair() == "0 -222"
}

expect land().count("Z") == coasts.count(":")

test "the line that's drawn as dawn is where the sun is rising" (second: Second) {
  moment = Moment.from_seconds(second)
  (sunrise, _) = sunrise_and_sunset(sun.overhead(moment))
  for point in sunrise[30..150] {
    latitude = 90.0 - point.x.hypot(point.y) / 222.0 * 154.0
    longitude = (-point.y).atan2(point.x).to_degrees()
    expect almanac.minutes_since_sunrise(latitude, longitude, moment).abs() < 12.0
  }
}
