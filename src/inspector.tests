// Checks what was read from a finished poster against the model and the almanac.
import unicode
import ./almanac { minutes_since_sunrise }
import ./cities { City }
import ./logbook { Jotting }
import ./model
import ./proofreader { Billing, Mark, Reading, Tent }
import ./seating { Seat }
import ./sun

// `log` has those events of the whole log that should be billed.
pub fn expect_faithful(reading: Reading, log: [Jotting], whole_log: [Jotting]) {
  expect reading.turns == model.turns(log)
  expect reading.foot == model.foot(log, whole_log)
  expect reading.tent.dark_caption == model.dark_caption(log, whole_log)
  expect reading.tent.words.contains("An estimated EIGHT BILLION in the house")
  description = unicode.upper(reading.description)
  expect description.starts_with("{reading.turns[0].deed}, BEFORE")
  expect description.ends_with(" {reading.turns[0].venue}.")
  for turn in reading.turns.first_items(3) {
    expect reading.ornate.contains("{turn.deed} {turn.venue}")
  }

  expect_names_to_be_waking(reading.turns, log)
  expect_seats(reading.tent, log)
  expect_flags(reading.tent, reading.turns, whole_log)
  expect_ring(reading.tent, log)
}

fn is_near_sunrise(latitude: F64, longitude: F64, jotting: Jotting) -> Bool {
  minutes_since_sunrise(latitude, longitude, jotting.moment()).abs() < 21.0
}

// This asks the almanac, so it doesn't rest on the model or on the program's own sun.
fn expect_names_to_be_waking(turns: [Billing], log: [Jotting]) {
  for turn in turns {
    named = City.all.filter(city => {
      unicode.upper(city.title) == turn.venue or turn.others.any(name => name == city.title)
    })

    expect log.any(jotting => {
      jotting.when() == turn.when
        and unicode.upper(jotting.deed.words) == turn.deed
        and named.all(city => is_near_sunrise(city.latitude, city.longitude, jotting))
    })
  }
}

const seats: List<Seat> = seating.plan()

// Seen from above the North Pole, east runs counterclockwise from the right.
fn mark_at(radius: F64, longitude: F64) -> Mark {
  proofreader.mark(radius * longitude.to_radians().cos(), -radius * longitude.to_radians().sin())
}

fn seat_mark(seat: Seat) -> Mark { mark_at(seating.row_radius(seat.row), seat.degrees) }

fn expect_seats(tent: Tent, log: [Jotting]) {
  reached = model.lit(log)
  lit = seats.filter(seat => reached.has(seat.city)).map(seat => seat_mark(seat))
  dark = seats.filter(seat => not reached.has(seat.city)).map(seat => seat_mark(seat))
  expect tent.lit.sorted() == lit.sorted() and tent.glow.sorted() == lit.sorted()
  expect tent.dark.sorted() == dark.sorted()
}

// The top three turns' cities have flags, and so does the one that the foot regrets.
fn expect_flags(tent: Tent, turns: [Billing], log: [Jotting]) {
  var wanted = Map<Text, City>()
  for turn in turns.first_items(3) {
    if City.all.first_where(city => unicode.upper(city.title) == turn.venue) is some(city) {
      wanted[turn.venue] = city
    }
  }

  if model.regret(log) is some(city) { wanted["{city.title}, missed"] = city }
  expect tent.flags.map(flag => flag.0) == wanted.keys()
  for (words, foot) in tent.flags {
    expect seats.any(seat => wanted.get(words) == seat.city and seat_mark(seat) == foot)
    expect (if words.ends_with(", missed") { tent.dark } else { tent.lit }).has(foot)
  }
}

// The map is 222 pixels from the pole to 64° south.
fn map_mark(latitude: F64, longitude: F64) -> Mark {
  mark_at(222.0 * (90.0 - latitude) / 154.0, longitude)
}

fn latitude_of(mark: Mark) -> F64 { 90.0 - F64(mark.0).hypot(F64(mark.1)) / 2220.0 * 154.0 }

fn longitude_of(mark: Mark) -> F64 { F64(-mark.1).atan2(F64(mark.0)).to_degrees() }

// Counts the outline's crossings of a line that runs down the page from the mark.
fn is_within(outline: [Mark], mark: Mark) -> Bool {
  var crossings = 0
  for at, from in outline {
    to = outline[(at + 1) % outline.size]
    if (from.0 <= mark.0) == (to.0 <= mark.0) { continue }
    if from.1 + (to.1 - from.1) * (mark.0 - from.0) / (to.0 - from.0) > mark.1 { crossings += 1 }
  }

  crossings % 2 == 1
}

// The ring has a lamp for each lit city, the headliner's sky, and a whale for the tiny act.
fn expect_ring(tent: Tent, log: [Jotting]) {
  lamps = model.lit(log).map(city => map_mark(city.latitude, city.longitude))
  expect tent.lamps.sorted() == lamps.sorted()

  (billed, tiny) = model.ranked(log)
  dawn = tent.dawn.filter(mark => latitude_of(mark).abs() < 55.0)
  expect dawn.size > 100
  expect dawn.all(mark => is_near_sunrise(latitude_of(mark), longitude_of(mark), billed[0]))

  noon = sun.overhead(billed[0].moment())
  expect tent.suns == [map_mark(noon.latitude(), noon.longitude())]
  expect not is_within(tent.night, map_mark(noon.latitude(), noon.longitude()))
  for latitude in [60.0, 0.0, -60.0] {
    expect is_within(tent.night, map_mark(latitude, noon.longitude() + 180.0))
  }

  spots = [tiny].filter_map(act => act.map(jotting => model.water_of(jotting).spot))
  expect tent.whales == spots.map(spot => map_mark(spot.latitude(), spot.longitude()))
}
