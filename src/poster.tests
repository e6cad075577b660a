import ./almanac
import ./cities
import ./fixtures { Entry, acts_of, equinox_act }

test "every event of a long log is printed" {
  acts = List.filled_by(40, n => equinox_act("{(n % 24).zero_pad(2)}:00", "feat {n}."))
  picture = unicode.upper(draw(acts, none, unbilled: []))
  for n in 0..40 { expect picture.contains(">FEAT {n}.") }
}

test "the poster names no city that wasn't waking, apart from the one it regrets" {
  entries = List.filled_by(each(1, 2, 5, 14), n => Entry {
    month: n % 12,
    half_hour: n * 11 % 48,
    is_feed: n % 2 == 0,
  })

  acts = acts_of(entries)
  picture = draw(acts, none, unbilled: [])
  for city in cities.City.all {
    is_named = picture.contains(city.title) or picture.contains(">{unicode.upper(city.title)}<")
    if is_named and not picture.contains("regrets {city.title},") {
      expect acts.any(
        act => almanac.minutes_since_sunrise(city.latitude, city.longitude, act.event.moment).abs()
          < 21.0
      )
    }
  }
}

test "nothing that's measured in micros gains an M, wherever it's billed" {
  measure = "{each("", "10", "10 ", "(")}{each("\u{b5}", "\u{3bc}")}{each("g", "L")}"
  picture =
    draw(List.filled_by(12, n => equinox_act("00:00", "{measure} no. {n}")), none, unbilled: [])
  expect picture.count("\u{39c}") == 0
  expect picture.count(measure) == 13  // The description repeats the headliner.
}
