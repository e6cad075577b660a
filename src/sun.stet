// Where the sun stands at any moment, and where on Earth it's rising.
import math { pi }

// A place is near sunrise if its sun comes up within this long of the moment, before or after.
pub const margin = 20m

// At sunrise the sun's center is 0.833° below the horizon, because of its width and the air.
const sine_at_sunrise = (-0.833 * pi / 180.0).sin()

// A point on the globe, as a unit vector: x is toward 0° E, y toward 90° E and z toward the north.
pub data Spot { x: F64, y: F64, z: F64 }

// Takes degrees north and degrees east.
pub fn Spot.new(latitude: F64, longitude: F64) -> Spot {
  north = latitude.to_radians()
  east = longitude.to_radians()
  Spot { x: north.cos() * east.cos(), y: north.cos() * east.sin(), z: north.sin() }
}

pub fn Spot.latitude(self) -> F64 { @z.atan2(@x.hypot(@y)).to_degrees() }

pub fn Spot.longitude(self) -> F64 { @y.atan2(@x).to_degrees() }

// Returns the spot that has the sun straight above it, by the Astronomical Almanac's short
// formulas.
pub fn overhead(moment: Moment) -> Spot {
  days = F64(moment.seconds()) / 86_400.0 - 10_957.5  // Counted from noon on 1 January 2000.
  anomaly = angle(357.528 + 0.985_600_3 * days)
  along_ecliptic =
    angle(280.460 + 0.985_647_4 * days + 1.915 * anomaly.sin() + 0.020 * (2.0 * anomaly).sin())
  tilt = angle(23.439 - 0.000_000_4 * days)

  declination = (tilt.sin() * along_ecliptic.sin()).asin()
  right_ascension = (tilt.cos() * along_ecliptic.sin()).atan2(along_ecliptic.cos())
  sidereal_time = angle(280.460_618 + 360.985_647_366 * days)
  Spot(declination.to_degrees(), (right_ascension - sidereal_time).to_degrees())
}

fn angle(degrees: F64) -> F64 { degrees.floor_mod(360.0).to_radians() }

fn is_day(spot: Spot, sun: Spot) -> Bool {
  spot.x * sun.x + spot.y * sun.y + spot.z * sun.z >= sine_at_sunrise
}

// The band of the Earth that's near sunrise at one moment.
pub type Dawn { sun_before: Spot, sun_after: Spot }

pub fn Dawn.new(moment: Moment) -> Dawn {
  Dawn { sun_before: overhead(moment - margin), sun_after: overhead(moment + margin) }
}

// Night at the start of the margin and day at its end means that the sun rose in between. Asked
// this way, the polar night and the midnight sun need no cases of their own.
pub fn Dawn.reaches(self, spot: Spot) -> Bool {
  not is_day(spot, @sun_before) and is_day(spot, @sun_after)
}
