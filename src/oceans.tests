import ./almanac { Second, minutes_since_sunrise, utc }

expect waking(Dawn(utc("2026-03-20T17:00:00Z"))).ocean == :north_pacific
expect waking(Dawn(utc("2026-03-20T00:30:00Z"))).ocean == :indian

test "the ocean that's named has a sunrise, by the almanac" (second: Second) {
  moment = Moment.from_seconds(second)
  Water { ocean, spot } = waking(Dawn(moment))
  expect minutes_since_sunrise(ocean.latitude, spot.longitude(), moment).abs() < 21.0
  expect (spot.longitude() - F64(ocean.west) + 0.01).floor_mod(360.0)
    <= F64(ocean.east - ocean.west) + 0.02
}

test "every dawn crosses some ocean, from the first year to the last" {
  start = utc("{each("0000", "2026", "9998")}-01-01T00:00:00Z")
  for step in 0..4000 {
    dawn = Dawn(start + 131m * step)
    expect dawn.reaches(waking(dawn).spot)
  }
}
