// The ringmaster's wording. Every crowd goes through `estimate`, so none is billed as exact.
import time { Date }
import unicode
import zone
import ./bill { Act, Turn, Venue }
import ./cities { City }
import ./house { House }

// As in "Warmed a Bottle, Before the Waking Millions of Dhaka".
pub fn announce(turn: Turn) -> Text { "{deed(turn.act)}, {before(turn.venue)} {name(turn.venue)}" }

// Returns the event's words as a title. Capitals that the user wrote are kept.
pub fn deed(act: Act) -> Text {
  words = act.event.deed.split(' ').list()
  var titled = List<Text>()
  for index, word in words {
    is_minor = 0 < index < words.size - 1 and minor_words.has(word)
    is_kept = is_minor or word != unicode.lower(word) or has_micro_sign(word)
    titled.push(if is_kept { word } else { capitalized(word) })
  }

  titled.join(" ")
}

pub fn deed_in_capitals(act: Act) -> Text { capitals(act.event.deed) }

pub fn capitals(words: Str) -> Text {
  words.split(' ')
    .map(word => if has_micro_sign(word) { "{word}" } else { unicode.upper(word) })
    .join(" ")
}

// Its capital looks like an M, so µg would read as MG. The Greek letter is often typed for it.
fn has_micro_sign(word: Str) -> Bool {
  word.contains("\u{b5}") or (word.contains("\u{3bc}") and word.bytes.any(b => b.is_letter()))
}

const minor_words: [Str] = [
  "a", "an", "and", "at", "but", "by", "for", "from", "in", "of", "on", "or", "the", "to", "with",
]

fn capitalized(word: Str) -> Text {
  first = word.chars.first() else return ""
  "{unicode.title_char(first)}{word[first.utf8_size()..]}"
}

pub fn before(venue: Venue) -> Str {
  match venue {
    :city(city) if city.millions > 1 => "Before the Waking Millions of"
    :city(_) => "Before the Early Risers of"
    :ocean(_) => "Before the Open Waves of the"
  }
}

pub fn name(venue: Venue) -> Str {
  match venue {
    :city(city) => city.title
    :ocean(ocean) => ocean.title
  }
}

// Rounds to two figures, which is as much as the table can vouch for.
pub fn estimate(millions: Int) -> Text {
  claim result.starts_with("an estimated ")

  if millions == 0 { return "an estimated nobody" }
  if millions < 100 { return "an estimated {millions} million" }
  if millions < 995 { return "an estimated {(millions + 5) / 10 * 10} million" }
  "an estimated {F64((millions + 50) / 100) / 10.0} billion"
}

// The crowd is the whole dawn's, so this names some of the other cities that it's drawn from.
pub fn crowd(turn: Turn, max_names: Size) -> Text {
  claim result.starts_with("A house of {estimate(turn.act.millions)}")

  others = turn.act.cities.filter(city => turn.venue != :city(city))
  if others.is_empty() or max_names == 0 { return "A house of {estimate(turn.act.millions)}" }
  "A house of {estimate(turn.act.millions)}, with {roll_call(others, max_names)}"
}

fn roll_call(cities: [City], max_names: Size) -> Text {
  var names = cities.first_items(max_names).map(city => "{city.title}")
  if cities.size > max_names { names.push("more") }
  last = names.pop() else return ""
  if names.is_empty() { last } else { "{names.join(", ")} & {last}" }
}

// The clock's own `format` would clamp a moment that's outside the years 0 to 9999 by UTC.
pub fn when(act: Act) -> Text {
  zone.format("%-I:%M %P, %-d %B %Y", act.event.moment + 1s * act.event.clock.seconds)
}

pub fn when_and_encores(turn: Turn) -> Text {
  if turn.encores.is_empty() { return when(turn.act) }
  "{when(turn.act)}, and {turn.encores.size.with_noun("encore", "encores")}"
}

// As in "12 performances, 2 November 2026 to 15 November 2026".
pub fn run(acts: [Act]) -> Text {
  dates = acts.map(act => act.event.date)
  (some(first), some(last)) = (dates.min(), dates.max()) else panic("a run has a performance")
  count = if acts.size == 1 { "One performance only" } else { acts.size.with_noun("performance") }
  if first == last { "{count}, {day(first)}" } else { "{count}, {day(first)} to {day(last)}" }
}

fn day(date: Date) -> Text { zone.format("%-d %B %Y", date.start_of_day()) }

pub fn more(count: Int, sheets: Int) -> Text {
  noun = if count == 1 { "performance" } else { "performances" }
  "And {count.with_commas()} more {noun} on the following {if sheets == 1 { "sheet" } else { "sheets" }}"
}

pub fn sheet_number(number: Int, count: Int) -> Text { "Sheet {number} of {count}" }

// This runs on from the tiny act's deed.
pub fn tiny_venue(act: Act) -> Text { ", Before the Open {act.water().ocean.title}" }

pub fn tiny_crowd(act: Act) -> Text {
  patron = "Estimated attendance: {act.water().ocean.patron}"
  if act.cities.is_empty() { return "{patron}." }
  "{patron}; and far off ashore, {estimate(act.millions)}."
}

// A seat that's dark on the chosen days may have woken on another.
pub fn dark_seats(house: House) -> Str {
  if house.is_whole_log {
    "Never woke for one of your acts"
  } else {
    "Woke for no act on these days"
  }
}

pub fn takings(house: House) -> Text {
  if house.is_full() {
    return "Of an estimated eight billion in the house, you reached them all"
  }

  lit = house.lit_millions()

  // Rounding up would boast of a full house while some seats are dark.
  reached = if lit >= 7950 { "all but {estimate(house.dark_millions())}" } else { estimate(lit) }
  "Of eight billion in the house, you played to {reached}"
}

pub fn regret(house: House) -> Text {
  city = house.regret() else return "The Management has no regrets. It begs you to get some sleep."
  "The Management regrets {city.title}, whose every sunrise you slept through."
}
