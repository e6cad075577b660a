import ./almanac { Second, minutes_since_sunrise, utc }

// Sunrises as calendars print them, in local time.
table Printed        | latitude: F64 | longitude: F64 | sunrise: Str {
  london_june        | 51.51         | -0.13          | "2024-06-21T04:43:00+01:00"
  london_december    | 51.51         | -0.13          | "2024-12-21T08:04:00Z"
  new_york_june      | 40.71         | -74.01         | "2024-06-21T05:25:00-04:00"
  sydney_june        | -33.87        | 151.21         | "2024-06-21T07:00:00+10:00"
  sydney_december    | -33.87        | 151.21         | "2024-12-21T05:41:00+11:00"
  tokyo_new_year     | 35.68         | 139.69         | "2025-01-01T06:51:00+09:00"
  reykjavik_december | 64.15         | -21.94         | "2024-12-21T11:22:00Z"
}

test "dawn reaches a place for 20 minutes on each side of its printed sunrise" {
  printed = each(Printed.all)
  spot = Spot(printed.latitude, printed.longitude)
  sunrise = utc(printed.sunrise)
  for minute in -720..720 {
    is_reached = Dawn(sunrise + 1m * minute).reaches(spot)
    if minute.abs() <= 19 { expect is_reached }
    if minute.abs() >= 21 { expect not is_reached }
  }
}

test "dawn never reaches Svalbard in the polar night or under the midnight sun" {
  midnight = utc(each("2026-12-21T00:00:00Z", "2026-06-21T00:00:00Z"))
  for minute in 0..1440 {
    expect not Dawn(midnight + 1m * minute).reaches(Spot(78.2, 15.6))
  }
}

type Latitude = Int where -64 <= it <= 64

test "dawn agrees with the almanac to within a minute" (second: Second, latitude: Latitude) {
  moment = Moment.from_seconds(second)
  dawn = Dawn(moment)
  for longitude in -180..180 {
    minutes = minutes_since_sunrise(F64(latitude), F64(longitude), moment).abs()
    is_reached = dawn.reaches(Spot(F64(latitude), F64(longitude)))
    if minutes <= 19.0 { expect is_reached }
    if minutes >= 21.0 { expect not is_reached }
  }
}

// A log may have any year. The two methods drift apart, and neither is exact that far off.
test "dawn agrees with the almanac to within six minutes in any century" {
  for year in 0..=9999 by 99 {
    for step in 0..12 {
      moment = utc("{year.zero_pad(4)}-01-01T00:00:00Z") + 727h * step
      dawn = Dawn(moment)
      for latitude in [-38.0, 0.0, 35.0, 64.1] {
        for longitude in -180..180 {
          minutes = minutes_since_sunrise(latitude, F64(longitude), moment).abs()
          is_reached = dawn.reaches(Spot(latitude, F64(longitude)))
          if minutes <= 14.0 { expect is_reached }
          if minutes >= 26.0 { expect not is_reached }
        }
      }
    }
  }
}

test "the sun is above the tropic at the solstice" {
  sun = overhead(utc("2026-06-21T12:00:00Z"))
  expect sun.latitude().is_near(23.44, 0.02)
  expect sun.longitude().is_near(0.45, 0.05)
}
