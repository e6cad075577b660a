// A second opinion on sunrise for the tests, which shares no code and no formula with sun.stet.
// It follows NOAA's solar calculator, and solves for the hour of sunrise.
import time

// Any second from 1900 to 2199.
pub type Second = Int where -2_208_988_800 <= it < 7_258_118_400

pub fn utc(text: Str) -> Moment { time.parse(text) else panic("that's a time") }

// Returns how many minutes ago the nearest sunrise was, which is negative if it's still to come.
// It's for places outside the polar circles.
pub fn minutes_since_sunrise(latitude: F64, longitude: F64, moment: Moment) -> F64 {
  days = F64(moment.seconds()) / 86_400.0
  centuries = (days + 2_440_587.5 - 2_451_545.0) / 36_525.0
  mean = radians(280.46646 + centuries * (36_000.76983 + centuries * 0.000_303_2))
  anomaly = radians(357.52911 + centuries * (35_999.05029 - centuries * 0.000_153_7))
  eccentricity = 0.016_708_634 - centuries * 0.000_042_037
  center = anomaly.sin() * (1.914_602 - centuries * 0.004_817) + (2.0 * anomaly).sin() * 0.019_993
  tilt = radians(23.439_291 - centuries * 0.013_004_2)
  declination = (tilt.sin() * (mean + radians(center - 0.00569)).sin()).asin()

  y = (tilt / 2.0).tan().powi(2)
  equation_of_time = y * (2.0 * mean).sin()
    - 2.0 * eccentricity * anomaly.sin()
    + 4.0 * eccentricity * y * anomaly.sin() * (2.0 * mean).cos()
    - 0.5 * y * y * (4.0 * mean).sin()
    - 1.25 * eccentricity * eccentricity * (2.0 * anomaly).sin()

  north = latitude.to_radians()
  half_day = (
    radians(90.833).cos() / (north.cos() * declination.cos()) - north.tan() * declination.tan()
  ).acos()
  sunrise = 720.0 - 4.0 * (longitude + (half_day + equation_of_time).to_degrees())
  (days * 1440.0 - sunrise + 720.0).floor_mod(1440.0) - 720.0
}

fn radians(degrees: F64) -> F64 { degrees.floor_mod(360.0).to_radians() }
