import ./almanac { Second, minutes_since_sunrise, utc }

expect millions_in(City.all) == 8000
expect City.all.all(city => spots[Int(city)] == Spot(city.latitude, city.longitude))
expect Set.of(City.all.map(city => city.title)).size == City.all.size

test "the same hour finds a different audience in another season" {
  expect waking(Dawn(utc("2026-03-20T00:00:00Z"))).first() == :dhaka
  expect waking(Dawn(utc("2026-06-21T00:00:00Z"))).first() == :delhi
  expect waking(Dawn(utc("2026-12-21T00:00:00Z"))).first() == :chengdu
}

test "the waking cities are those that the almanac has near sunrise" (second: Second) {
  moment = Moment.from_seconds(second)
  audience = waking(Dawn(moment))
  expect Set.of(audience).size == audience.size
  expect audience.map(city => -city.millions).is_sorted()
  for city in City.all {
    minutes = minutes_since_sunrise(city.latitude, city.longitude, moment).abs()
    if minutes <= 19.0 { expect audience.has(city) }
    if minutes >= 21.0 { expect not audience.has(city) }
  }
}
