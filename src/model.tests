// What a log's poster should say, worked out plainly from NOTES.md. It has to stay independent of
// bill.stet, house.stet, period.stet and ringmaster.stet.
import unicode
import ./audience
import ./cities { City }
import ./logbook { Day, Jotting }
import ./oceans
import ./proofreader { Billing }
import ./sun { Dawn }

// Dates that are written this way sort as their text does.
pub fn on_days(log: [Jotting], from: Day?, to: Day?) -> List<Jotting> {
  (first, last) = (from?.written() else "0000-01-01", to?.written() else "9999-12-31")
  log.filter(jotting => first <= jotting.date() <= last)
}

// The largest comes first.
fn cities_of(jotting: Jotting) -> List<City> {
  dawn = Dawn(jotting.moment())
  City.all.filter(city => audience.is_waking(city, dawn)).sorted_by(city => -city.millions)
}

fn millions_of(jotting: Jotting) -> Int { cities_of(jotting).sum(city => city.millions) }

pub fn water_of(jotting: Jotting) -> oceans.Water { oceans.waking(Dawn(jotting.moment())) }

pub fn estimated(millions: Int) -> Text {
  unit = if millions < 100 { 1 } else if millions < 1000 { 10 } else { 100 }
  rounded = (millions + unit / 2) / unit * unit
  if rounded == 0 { return "an estimated nobody" }
  if rounded < 1000 { return "an estimated {rounded} million" }
  "an estimated {F64(rounded) / 1000.0} billion"
}

// Returns the events that get a turn or an encore, with the grandest first, and the tiny act.
pub fn ranked(log: [Jotting]) -> (List<Jotting>, Jotting?) {
  var order = log.map(jotting => (jotting, millions_of(jotting))).sorted_by(pair => -pair.1)
  tiny = if log.size > 1 { order.pop()?.0 } else { none }
  (order.map(pair => pair.0), tiny)
}

pub fn turns(log: [Jotting]) -> List<Billing> {
  var billed = List<Billing>()
  for jotting in ranked(log).0 {
    deed = unicode.upper(jotting.deed.words)
    titles = cities_of(jotting).map(city => "{city.title}")
    var venues = titles.first_items(3).map(title => unicode.upper(title))
    if venues.is_empty() { venues.push(unicode.upper(water_of(jotting).ocean.title)) }

    joined = venues.filter_map(venue => {
      billed.find_where(turn => turn.deed == deed and turn.venue == venue)
    })

    if joined.first() is some(at) {
      billed[at].encores += 1
      continue
    }

    venue = venues.first_where(venue => billed.all(turn => turn.venue != venue)) else venues[0]
    room = if billed.is_empty() { 3 } else if billed.size < 3 { 2 } else { 0 }
    rest = titles.filter(title => unicode.upper(title) != venue)
    var others = copy rest.first_items(room)
    if 0 < room < rest.size { others.push("more") }
    crowd = estimated(millions_of(jotting))
    billed.push(Billing { deed, venue, crowd, others, when: jotting.when(), encores: 0 })
  }

  billed
}

fn tiny_act(jotting: Jotting) -> Text {
  ocean = water_of(jotting).ocean
  millions = millions_of(jotting)
  ashore = if millions > 0 { "; and far off ashore, {estimated(millions)}" } else { "" }
  "{jotting.deed.title}, Before the Open {ocean.title} {jotting.when()}. Estimated attendance: {ocean.patron}{ashore}. "
}

pub fn lit(log: [Jotting]) -> Set<City> { Set.of(log.flat_map(jotting => cities_of(jotting))) }

pub fn regret(log: [Jotting]) -> City? {
  reached = lit(log)
  City.all.sorted_by(city => -city.millions).first_where(city => not reached.has(city))
}

pub fn dark_caption(log: [Jotting], whole_log: [Jotting]) -> Str {
  if log.size == whole_log.size {
    "Never woke for one of your acts"
  } else {
    "Woke for no act on these days"
  }
}

// `log` has the events that are billed, and only the regret looks at `whole_log`.
pub fn foot(log: [Jotting], whole_log: [Jotting]) -> Text {
  tiny = ranked(log).1.map(jotting => tiny_act(jotting)) else ""
  apology = regret(whole_log)
      .map(missed => "regrets {missed.title}, whose every sunrise you slept through.")
    else "has no regrets. It begs you to get some sleep."
  "{tiny}{unicode.upper(takings(log))} The Management {apology}"
}

fn takings(log: [Jotting]) -> Text {
  if lit(log).size == City.all.size {
    return "of an estimated eight billion in the house, you reached them all"
  }

  millions = lit(log).keys().sum(city => city.millions)
  is_nearly_full = estimated(millions) == estimated(8000)
  reached = if is_nearly_full {
    "all but {estimated(8000 - millions)}"
  } else {
    estimated(millions)
  }

  "of eight billion in the house, you played to {reached}"
}
