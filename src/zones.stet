// Knows the names of time zones, and asks a zone which moment a written time means.
import time { Date }
import tzdata
import zone { Zone }
import ./diary { Event }
import ./problems { Problem }

// The tz database has a few names that don't mean what most people would mean by them.
pub fn named(name: Str) -> Zone {
  if name is "EST" | "MST" { fail Problem.zone_without_summer(name) }
  if name.starts_with("Etc/GMT+") or name.starts_with("Etc/GMT-") {
    hours = name.trim_prefix("Etc/GMT").to_int()
    if hours is not none and hours != 0 { fail Problem.backward_zone(name) }
  }

  tzdata.load(name) else fail Problem.unknown_zone(name)
}

// Every zone has kept to these since 1980.
pub fn is_usual_offset(seconds: zone.OffsetSeconds) -> Bool {
  step = if seconds < 0 { 30m } else { 15m }
  -12h <= Duration.from_seconds(seconds) <= 14h and seconds % step.seconds() == 0
}

// An offset that's written after the time overrides the zone.
pub fn event_at(stamp: zone.ParsedTime, current_zone: Zone?, date: Date, take deed: Text) -> Event {
  claim if succeeds { result.deed == old deed and result.date == date }
  claim if succeeds and stamp.offset is some(seconds) {
    result.clock.seconds == seconds and result.moment == stamp.moment()
  }

  // A time is taken just when the zone's clocks showed it once, and is then kept by that clock.
  claim if stamp.offset is none {
    succeeds == (current_zone?.to_moment(stamp.local_time()) is some(:unique(_)))
  }

  claim if succeeds and stamp.offset is none {
    current_zone is some(local_zone)
      and local_zone.to_moment(stamp.local_time()) == :unique(result.moment)
      and result.clock == local_zone.offset_at(result.moment)
  }

  if stamp.offset is some(seconds) {
    moment = stamp.moment() else fail Problem.bad_time
    return Event { moment, clock: zone.Offset { seconds, name: "" }, date, deed }
  }

  local_zone = current_zone else fail Problem.no_zone
  moment = only_moment(stamp.local_time(), local_zone)
  Event { moment, clock: local_zone.offset_at(moment), date, deed }
}

// A guess here could be an hour out, and would bill the event before the wrong part of the world.
fn only_moment(wall: zone.LocalTime, local_zone: Zone) -> Moment {
  match local_zone.to_moment(wall) {
    :unique(moment) => moment
    :ambiguous(first, second) => fail repetition_problem(first, second, local_zone)
    :skipped(_, _) => fail Problem.skipped_time
  }
}

// Some old offsets have seconds, which a log can't write, so those times have to be given in UTC.
fn repetition_problem(first: Moment, second: Moment, local_zone: Zone) -> Problem {
  if [first, second].any(moment => local_zone.offset_at(moment).seconds % 60 != 0) {
    return :repeated_odd_time(zone.format("%FT%TZ", first), zone.format("%FT%TZ", second))
  }

  :repeated_time(local_zone.format("%:z", first), local_zone.format("%:z", second))
}

// These would otherwise pass for the event's first word. Several stand for more than one zone.
const abbreviations: [Str] = [
  "EST", "EDT", "CST", "CDT", "MST", "MDT", "PST", "PDT", "AKST", "AKDT", "HST", "HDT", "AST",
  "ADT", "NST", "NDT", "BRT", "CLT", "BST", "CET", "CEST", "MEST", "EET", "EEST", "MSK", "MSD",
  "SAST", "IDT", "PKT", "IST", "NPT", "WIB", "WITA", "MYT", "HKT", "PHT", "JST", "KST", "AWST",
  "AWDT", "ACST", "ACDT", "AEST", "AEDT", "NZST", "NZDT", "CHST", "SST",
]

// These are everyday words too, as in "wet nappy", so they count only in capitals.
const capital_abbreviations: [Str] = [
  "Z", "ET", "CT", "MT", "PT", "ART", "PET", "WET", "WEST", "MET", "WAT", "CAT", "EAT", "GST",
  "ICT", "SGT", "WIT",
]

pub fn is_abbreviation(word: Str) -> Bool { abbreviations.has(word) }

// This allows for dots and small letters, and takes any name in one of the usual areas.
pub fn looks_like_one(name: Str) -> Bool {
  undotted = name.replace(".", "")
  upper = undotted.upper_ascii()
  upper is "UTC" | "GMT"
    or abbreviations.has(upper)
    or capital_abbreviations.has(undotted)
    or zone_areas.any(area => upper.starts_with(area))
}

const zone_areas: [Str] = [
  "AFRICA/", "AMERICA/", "ANTARCTICA/", "ARCTIC/", "ASIA/", "ATLANTIC/", "AUSTRALIA/", "BRAZIL/",
  "CANADA/", "CHILE/", "ETC/", "EUROPE/", "INDIAN/", "MEXICO/", "PACIFIC/", "US/",
]
