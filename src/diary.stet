// Reads the user's log, whose lines are events such as "2026-11-03 03:10 warmed a bottle".
import tzdata
import unicode
import zone { Zone }

// `clock` is the offset from UTC that the event was logged in.
pub data Event { moment: Moment, clock: zone.Offset, deed: Text }

pub type Problem =
  | not_utf8
  | bad_time
  | no_deed
  | span_of_time
  | stray_word(Text)
  | no_zone
  | abbreviated_zone(Text)
  | unknown_zone(Text)
  | repeated_time(first: Text, second: Text)
  | skipped_time

pub fn Problem.message(self) -> Text {
  match self {
    :not_utf8 => "this isn't UTF-8 text"
    :bad_time => "expected a date, a time and an event, as in: 2026-11-03 03:10 warmed a bottle"
    :no_deed => "there's a time here, but no event"
    :span_of_time => "this looks like a span of time. Give one time, or if that's an offset from UTC, put a space before it"
    :stray_word(word) => "'{word}' may be part of the time. If so, write it as in 3:10 pm -05:00, or use a 'zone' line. If not, put the event in quotes"
    :no_zone =>
      "which time zone is this? Put a line such as 'zone Europe/London' above it, or use --zone"
    :abbreviated_zone(name) => "'{name}' looks like a time zone. Use an offset such as -05:00, or a line such as 'zone America/New_York'"
    :unknown_zone(name) => "there's no time zone called '{name}'. Use a name such as Europe/London"
    :repeated_time(first, second) => "the clocks went back, so this time came twice. Write {first} after it for the first, or {second} for the second"
    :skipped_time => "the clocks went forward, and skipped this time"
  }
}

pub data BadLine { number: Int, problem: Problem }

pub fn zone_named(name: Str) -> Zone { tzdata.load(name) else fail Problem.unknown_zone(name) }

// Times are read in `first_zone` until a line such as "zone Asia/Tokyo" changes it.
pub fn read(log: [u8], take first_zone: Zone?) -> List<Event> {
  var events = List<Event>(), current_zone = first_zone, number = 0
  for bytes in lines_in(log.strip_prefix("\u{feff}") else log) {
    number += 1
    {
      line = unicode.trim(bytes.utf8() else fail Problem.not_utf8)
      (word, rest) = first_word(line)
      if word.trim_suffix(":").equals_no_case_ascii("zone") {
        current_zone = zone_named(unicode.trim(rest))
      } else if not line.is_empty() and not line.starts_with("#") {
        events.push(read_event(line, current_zone))
      }
    } catch problem {
      fail BadLine { number, problem }
    }
  }

  events
}

// A line ends with LF, CR LF or CR. If a lone CR were only a space, one event would swallow the
// rest.
fn lines_in(log: [u8]) -> List<[u8]> {
  var lines = List<[u8]>()
  for piece in log.split('\n') {
    for line in (piece.strip_suffix("\r") else piece).split('\r') { lines.push(line) }
  }

  lines
}

fn read_event(line: Str, current_zone: Zone?) -> Event {
  (date, after_date) = unicode.split_prefix_where(line, c => c is '0'..='9' | '-')
  is_timestamp = after_date.starts_with("T")
  (digits, after_digits) = unicode.split_prefix_where(
    unicode.trim(after_date.trim_prefix("T").trim_prefix(",")),
    c => c is '0'..='9' | ':' | '.',
  )

  // In "03:10-03:40 fed her", the second time would pass for an offset.
  if after_digits.starts_with("-") and not is_timestamp and digits.count(":") == 1 {
    if after_digits.get(1) is some(next) and next.is_digit() { fail Problem.span_of_time }
  }

  (time, after_time) = read_time(digits.trim_suffix(":"), after_digits)
  (offset, words) = read_offset(after_time)
  stamp = zone.parse_iso8601("{date}T{time}{offset}") else fail Problem.bad_time
  deed = unicode.words(words.trim_start_chars(separators).trim_prefix("- ")).join(" ")
  if deed.is_empty() { fail Problem.no_deed }

  refuse_rest_of_time(
    deed,
    open_hour: if after_time == after_digits { stamp.local_time().time.hour } else { none },
    has_offset: not offset.is_empty(),
  )

  event_at(stamp, current_zone, deed)
}

// An offset that's written after the time overrides the zone.
fn event_at(stamp: zone.ParsedTime, current_zone: Zone?, take deed: Text) -> Event {
  claim if succeeds { result.deed == old deed }
  claim if succeeds and stamp.offset is some(seconds) {
    result.clock.seconds == seconds and result.moment == stamp.moment()
  }

  // A time is taken just when the zone's clocks showed it once, and is then kept by that clock.
  claim if stamp.offset is none {
    succeeds == (current_zone?.to_moment(stamp.local_time()) is some(:unique(_)))
  }

  claim if succeeds and stamp.offset is none {
    current_zone is some(local_zone)
      and local_zone.to_moment(stamp.local_time()) == :unique(result.moment)
      and result.clock == local_zone.offset_at(result.moment)
  }

  if stamp.offset is some(seconds) {
    moment = stamp.moment() else fail Problem.bad_time
    return Event { moment, clock: zone.Offset { seconds, name: "" }, deed }
  }

  local_zone = current_zone else fail Problem.no_zone
  moment = only_moment(stamp.local_time(), local_zone)
  Event { moment, clock: local_zone.offset_at(moment), deed }
}

const separators = ascii_set(",;:| \t")

// A guess here could be an hour out, and would bill the event before the wrong part of the world.
fn only_moment(wall: zone.LocalTime, local_zone: Zone) -> Moment {
  match local_zone.to_moment(wall) {
    :unique(moment) => moment
    :ambiguous(first, second) =>
      fail Problem.repeated_time(local_zone.format("%:z", first), local_zone.format("%:z", second))
    :skipped(_, _) => fail Problem.skipped_time
  }
}

// Returns the time as a 24-hour clock shows it, and what's left of `rest` after any am or pm.
fn read_time(digits: Str, rest: Str) -> (Text, Str) {
  (hour_digits, some(minutes)) = digits.cut(':') else fail Problem.bad_time
  hour = hour_digits.to_int() else fail Problem.bad_time
  if hour > 24 { fail Problem.bad_time }

  (word, after_word) = first_word(rest)
  match word.lower_ascii().replace(".", "").trim_suffix(":") {
    "am" if hour <= 12 => ("{(hour % 12).zero_pad(2)}:{minutes}", after_word)
    "pm" if 1 <= hour <= 23 => ("{hour % 12 + 12}:{minutes}", after_word)
    else => ("{hour.zero_pad(2)}:{minutes}", rest)
  }
}

// These would otherwise pass for the event's first word. Several stand for more than one zone.
const abbreviations: [Str] = [
  "EST", "EDT", "CST", "CDT", "MST", "MDT", "PST", "PDT", "AKST", "AKDT", "HST", "BST", "CET",
  "CEST", "EET", "EEST", "MSK", "IST", "JST", "KST", "AEST", "AEDT", "NZST", "NZDT",
]

// Returns the offset from UTC that `rest` begins with, which is empty if there's none, and what's
// left. After a space it needs all four digits, since "+10 ml of milk" is an event.
fn read_offset(rest: Str) -> (Str, Str) {
  (first, after_word) = first_word(rest)
  word = first.trim_suffix(":")
  if word is "Z" | "UTC" | "GMT" { return ("Z", after_word) }
  if abbreviations.has(word) { fail Problem.abbreviated_zone(word) }

  signed = word.trim_prefix("UTC").trim_prefix("GMT")
  if signed.get(0) is some('+' | '-') and signed.get(1) is some('0'..='9') {
    is_detached = not rest.starts_with(word) and signed == word
    if not is_detached or signed.bytes.count(b => b.is_digit()) == 4 { return (signed, after_word) }
  }

  // Letters that touch the time, as in "3:10p" or "03:10EST", may have been meant to change it.
  if rest.get(0) is some(next) and next.is_letter() { fail Problem.bad_time }
  ("", rest)
}

// A part of the time that wasn't understood, as in "3:10 (pm)" or "3:10 - 3:40 pm", would pass for
// the start of the event, and leave it hours out. `open_hour` is the hour, if it had no am or pm.
fn refuse_rest_of_time(deed: Str, open_hour: Int?, has_offset: Bool) {
  opening = deed.trim_start_chars(brackets)
  (word, _) = first_word(opening)
  (sign, unsigned) = unicode.split_prefix_where(word, c => c is '+' | '-' | '−')
  is_four_digits = unsigned.size == 4 and unsigned.parse_digits(10) is not none
  if not sign.is_empty() and (is_four_digits or starts_with_time(unsigned)) {
    fail Problem.stray_word(word)
  }

  (_, after_dash) = unicode.split_prefix_where(opening, c => c is '-' | '–' | '—' | ' ')
  if starts_with_time(after_dash.trim_prefix("to ")) { fail Problem.span_of_time }

  (letters, _) = unicode.split_prefix_where(after_dash, c => {
    unicode.is_letter(c) or c is '.' | '\'' | '’' | '/' | '_'
  })

  name = letters.replace(".", "").upper_ascii()
  if open_hour is some(hour) and hour <= 12 {
    (other_half, spaced) = if hour == 12 { ("AM", "a. m.") } else { ("PM", "p. m.") }
    if name == other_half { fail Problem.stray_word(letters) }
    if after_dash.first_bytes(5).equals_no_case_ascii(spaced) { fail Problem.stray_word(spaced) }
  }

  is_zone = name is "UTC" | "GMT"
    or abbreviations.has(name)
    or zone_areas.any(area => name.starts_with(area))
  if is_zone and not has_offset { fail Problem.stray_word(letters) }
}

const zone_areas: [Str] = [
  "AFRICA/", "AMERICA/", "ASIA/", "ATLANTIC/", "AUSTRALIA/", "ETC/", "EUROPE/", "INDIAN/",
  "PACIFIC/", "US/",
]

const brackets = ascii_set("([")

fn starts_with_time(text: Str) -> Bool {
  (hour, some(rest)) = text.first_bytes(5).cut(':') else return false
  hour.parse_digits(10) is not none
    and rest.size >= 2
    and rest.first_bytes(2).parse_digits(10) is not none
}

fn first_word(text: Str) -> (Str, Str) {
  unicode.split_prefix_where(unicode.trim(text), c => not c.is_space() and c is not ',' | ';' | '|')
}
