import ./almanac { Second, minutes_since_sunrise, utc }
import ./cities { City }

expect waking(Dawn(utc("2026-03-20T17:00:00Z"))).ocean == :north_pacific
expect waking(Dawn(utc("2026-03-20T00:30:00Z"))).ocean == :indian

test "the ocean that's named has a sunrise, by the almanac" (second: Second) {
  moment = Moment.from_seconds(second)
  Water { ocean, spot, .. } = waking(Dawn(moment))
  expect minutes_since_sunrise(ocean.latitude, spot.longitude(), moment).abs() < 21.0
  expect (spot.longitude() - F64(ocean.west) + 0.01).floor_mod(360.0)
    <= F64(ocean.east - ocean.west) + 0.02
}

test "every dawn crosses some ocean, from the first year to the last" {
  start = utc("{each("0000", "2026", "9998")}-01-01T00:00:00Z")
  for step in 0..4000 {
    dawn = Dawn(start + 131m * step)
    expect dawn.reaches(waking(dawn).spot)
  }
}

const coasts: Str = embed "coasts.txt"

data Corner { east: F64, north: F64 }

// The coasts that the ring is drawn from.
fn outlines() -> List<List<Corner>> {
  var found = List<List<Corner>>()
  for line in coasts.lines().filter(line => not line.starts_with("#")) {
    if line.has(':') { found.push([]) }
    for word in line.words() {
      if word.split(',').filter_map(number => number.to_float()) is [east, north] {
        found[found.size - 1].push(Corner { east, north })
      }
    }
  }

  found
}

// A line that runs north from land crosses the coasts an odd number of times.
fn is_land(land: [List<Corner>], north: F64, east: F64) -> Bool {
  var crossings = 0
  for outline in land {
    for at, from in outline {
      to = outline[(at + 1) % outline.size]
      meridian = from.east + (east - from.east + 180.0).floor_mod(360.0) - 180.0
      if (from.east <= meridian) == (to.east <= meridian) { continue }
      share = (meridian - from.east) / (to.east - from.east)
      if from.north + share * (to.north - from.north) > north { crossings += 1 }
    }
  }

  crossings % 2 == 1
}

// The small nudge keeps the line off the coasts' corners, which are at whole degrees.
fn is_near_land(land: [List<Corner>], north: F64, east: F64) -> Bool {
  [-2.0, -1.0, 0.0, 1.0, 2.0].any(up => {
    [-2.0, -1.0, 0.0, 1.0, 2.0].any(along => is_land(land, north + up, east + along + 0.001))
  })
}

test "every ocean's stretch is two degrees clear of the map's land" {
  land = outlines()
  ocean = each(Ocean.all)
  for east in ocean.west..=ocean.east { expect not is_near_land(land, ocean.latitude, F64(east)) }
}

// Without this, a map that had lost a continent would pass the test above.
test "every city is by the map's land, but for those on islands that are too small to draw" {
  land = outlines()
  expect City.all.filter(city => not is_near_land(land, city.latitude, city.longitude))
    == [:apia, :suva]
}

// The bounds of each ocean, roughly as an atlas has them: south, north, west and east.
table bounds(title: Str) -> (F64, F64, Int, Int)? {
  "North Pacific"  => (0.0, 60.0, 130, 280)
  "South Pacific"  => (-60.0, 0.0, 147, 292)
  "North Atlantic" => (0.0, 60.0, -80, -5)
  "South Atlantic" => (-60.0, 0.0, -67, 20)
  "Indian Ocean"   => (-60.0, 20.0, 20, 147)
  "Southern Ocean" => (-64.0, -60.0, -180, 180)
  else             => none
}

test "every stretch is in the ocean that it's named for" {
  ocean = each(Ocean.all)
  (south, north, west, east) = bounds(ocean.title) else panic("the atlas should have it")
  expect south <= ocean.latitude <= north and west <= ocean.west < ocean.east <= east
}
