// Reads the user's log, whose lines are events such as "2026-11-03 03:10 warmed a bottle".
import time { Date }
import unicode
import zone { Zone }
import ./half_day
import ./opening { Opening }
import ./problems { Problem }
import ./zones

// `clock` is the offset from UTC that the event was logged in. `date` is as it was written, which
// for 24:00 is the day before the one that the clock shows.
pub data Event { moment: Moment, clock: zone.Offset, date: Date, deed: Text }

pub data BadLine { number: Int, problem: Problem }

// Times are read in `first_zone` until a line such as "zone Asia/Tokyo" changes it.
pub fn read(log: [u8], take first_zone: Zone?) -> List<Event> {
  var events = List<Event>(), current_zone = first_zone, number = 0
  for bytes in lines_in(log.strip_prefix("\u{feff}") else log) {
    number += 1
    {
      text = bytes.utf8() else fail Problem.not_utf8
      for piece in unicode.split_where(text, c => is_unnumbered_break(c)) {
        line = unicode.trim(piece)
        (word, rest) = split_field(line)
        if word.trim_suffix(":").equals_no_case_ascii("zone") {
          current_zone = zones.named(unicode.trim(rest))
        } else if not line.is_empty() and not line.starts_with("#") {
          events.push(read_event(line, current_zone))
        }
      }
    } catch problem {
      fail BadLine { number, problem }
    }
  }

  events
}

// A line ends with LF, CR LF or CR. If a lone CR were only a space, one event would swallow the
// rest.
fn lines_in(log: [u8]) -> List<[u8]> {
  var lines = List<[u8]>()
  for piece in log.split('\n') {
    for line in (piece.strip_suffix("\r") else piece).split('\r') { lines.push(line) }
  }

  lines
}

// These end a line too, but most editors don't count them, so a message doesn't either.
fn is_unnumbered_break(c: Char) -> Bool {
  c is '\u{b}' | '\u{c}' | '\u{85}' | '\u{2028}' | '\u{2029}'
}

fn read_event(line: Str, current_zone: Zone?) -> Event {
  (date, after_date) = unicode.split_prefix_where(line, c => c is '0'..='9' | '-')
  is_timestamp = after_date.starts_with("T")
  (digits, after_digits) = unicode.split_prefix_where(
    unicode.trim(after_date.trim_prefix("T").trim_prefix(",")),
    c => c is '0'..='9' | ':' | '.',
  )

  // In "03:10-03:40 fed her", the second time would pass for an offset.
  if after_digits.starts_with("-") and not is_timestamp and digits.count(":") == 1 {
    if after_digits.get(1) is some(next) and next.is_digit() { fail span_problem(after_digits) }
  }

  (time, after_time) = read_time(digits.trim_suffix(":"), after_digits)
  (offset, words) = read_offset(after_time)
  stamp = zone.parse_iso8601("{date}T{time}{offset}") else fail Problem.bad_time
  deed = unicode.words(words.trim_start_chars(separators).trim_prefix("- ")).join(" ")
  if deed.is_empty() { fail Problem.no_deed }

  open_hour: Int? = if after_time == after_digits { stamp.local_time().time.hour } else { none }
  refuse_rest_of_time(
    deed,
    open_hour,
    has_offset: not offset.is_empty(),
    may_have_fraction: digits.count(":") == 2 and after_digits.starts_with(","),
  )

  // In "3:10 -04:00 am", the second time has passed for an offset.
  if offset.starts_with("-") and not is_timestamp and half_day.am_or_pm(deed) is not none {
    fail span_problem(after_time)
  }

  day = zone.parse_iso8601(date) else fail Problem.bad_time
  is_plain_time = not is_timestamp and time.count(":") == 1
  doubt = if is_plain_time and not digits.starts_with("0") and open_hour is some(hour) {
    half_day.early_word_against(hour, deed)
  } else {
    none
  }

  // This comes before the zone is asked, since "1:30 this afternoon" isn't a time that came twice.
  if offset.is_empty() and doubt is some(word) {
    fail Problem.doubtful_half(word, digits.trim_suffix(":"), "")
  }

  event = zones.event_at(stamp, current_zone, day.local_time().date, deed)
  if not offset.is_empty() {
    refuse_false_offset(event, after_time, current_zone, may_start_span: is_plain_time)

    // The offset is spelled out, since a Z or a +1000 after am or pm could be the event's.
    if doubt is some(word) {
      spelled_out = event.clock.format(" UTC%:z", event.moment)
      fail Problem.doubtful_half(word, digits.trim_suffix(":"), spelled_out)
    }
  }

  event
}

// What was read as an offset may be the start of the event, as in "03:10 +1000 steps", or the end
// of a span, as in "22:00 -06:00 night shift". That can't move the event if the log's zone has the
// same offset.
fn refuse_false_offset(event: Event, after_time: Str, current_zone: Zone?, may_start_span: Bool) {
  // The zone's own offset is the way to write a time in the hour that the clocks repeat.
  claim if current_zone?.offset_at(event.moment).seconds == event.clock.seconds { succeeds }

  if current_zone?.offset_at(event.moment).seconds == event.clock.seconds { return }

  word = split_field(after_time).0.trim_suffix(":")
  if not zones.is_usual_offset(event.clock.seconds) { fail Problem.unusual_offset(word) }

  if current_zone is none { return }
  if may_start_span and word.strip_prefix("-") is some(end) and starts_with_time(end) {
    fail Problem.span_or_offset(word)
  }

  is_count_or_initial = word == "Z" or (word.to_int() is some(count) and count.abs() >= 1000)
  is_detached = not after_time.starts_with(word)
  if is_count_or_initial and is_detached { fail Problem.stray_word(word) }
}

// Offers to read the end of a span as an offset only if it would then be accepted.
fn span_problem(after_time: Str) -> Problem {
  end = split_field(after_time).0.trim_suffix(":")
  if zone.parse("%z", end)?.offset is some(seconds) and zones.is_usual_offset(seconds) {
    return :span_or_offset(end)
  }

  :span_of_time
}

const separators = ascii_set(",;:| \t")

// Returns the time as a 24-hour clock shows it, and what's left of `rest` after any am or pm.
fn read_time(digits: Str, rest: Str) -> (Text, Str) {
  (hour_digits, some(minutes)) = digits.cut(':') else fail Problem.bad_time
  hour = hour_digits.to_int() else fail Problem.bad_time
  if hour > 24 { fail Problem.bad_time }

  (word, after_word) = split_field(rest)
  if half_day.am_or_pm(word) is some(half)
      and half.rest.trim_chars(".") is "" | ":"
      and half.hour_of_day(hour) is some(hour_of_day) {
    return ("{hour_of_day.zero_pad(2)}:{minutes}", after_word)
  }

  ("{hour.zero_pad(2)}:{minutes}", rest)
}

// Returns the offset from UTC that `rest` begins with, which is empty if there's none, and what's
// left. After a space it needs all four digits, since "+10 ml of milk" is an event.
fn read_offset(rest: Str) -> (Str, Str) {
  (first, after_word) = split_field(rest)
  word = first.trim_suffix(":")
  if word is "UTC" | "GMT" and leading_hours(after_word) is some(hours) {
    fail Problem.stray_word(hours)
  }

  if word is "Z" | "UTC" | "GMT" { return ("Z", after_word) }
  if zones.is_abbreviation(word) { fail Problem.abbreviated_zone(word) }

  signed = word.trim_prefix("UTC").trim_prefix("GMT")
  if signed.get(0) is some('+' | '-') and signed.get(1) is some('0'..='9') {
    is_detached = not rest.starts_with(word) and signed == word
    if not is_detached or signed.bytes.count(b => b.is_digit()) == 4 { return (signed, after_word) }
  }

  // Letters that touch the time, as in "3:10p" or "03:10EST", may have been meant to change it.
  if rest.get(0) is some(next) and next.is_letter() { fail Problem.bad_time }
  ("", rest)
}

// Returns what may be the rest of an offset after "UTC", as in " +8" or " - 5".
fn leading_hours(text: Str) -> Str? {
  trimmed = unicode.trim(text)
  (sign, unsigned) = unicode.split_prefix_where(trimmed, c => is_sign(c) or c.is_space())
  (number, _) = unicode.split_prefix_where(unsigned, c => c is '0'..='9' | ':')
  hours = try number.cut(':').0.to_int()
  if sign.is_empty() or hours > 14 { none } else { trimmed[..sign.size + number.size] }
}

// A part of the time that wasn't understood, as in "3:10 (pm)" or "3:10 - 3:40 pm", would pass for
// the start of the event, and leave it hours out. `open_hour` is the hour, if it had no am or pm.
fn refuse_rest_of_time(deed: Str, open_hour: Int?, has_offset: Bool, may_have_fraction: Bool) {
  // A fraction of a second or a needless "am" does no harm itself, but may hide what does.
  after_fraction = if may_have_fraction { deed.trim_start_chars(numerals) } else { deed }
  after_half = half_day.am_or_pm(Opening(after_fraction).unquoted)?.rest else after_fraction

  var rests: List<Str> = [deed, after_fraction, after_half]
  rests.dedup()
  for rest in rests {
    start = Opening(rest)
    if stray_offset(start, has_offset) is some(word) { fail Problem.stray_word(word) }
    if is_end_of_span(start) { fail Problem.span_of_time }
    if open_hour is some(hour) and half_day.start_against(hour, start) is some(words) {
      fail Problem.stray_word(words)
    }

    for name in [start.name(), start.abbreviation()] {
      if zones.looks_like_one(name) and not has_offset { fail Problem.stray_word(name) }
    }
  }
}

const numerals = ascii_set("0123456789")

fn is_sign(c: Char) -> Bool { c is '+' | '-' | '−' | '–' }

// Finds an offset such as -0500, +5:30 or +08, whose sign is the last of the joiners.
fn stray_offset(start: Opening, has_offset: Bool) -> Text? {
  (_, sign) = unicode.split_suffix_where(start.joiners, c => is_sign(c))
  if sign.is_empty() { return none }

  (word, _) = split_field(start.joined)
  (number, after_number) = unicode.split_prefix_where(word, c => c is '0'..='9')
  is_whole = after_number.chars.all(c => opening.is_joiner(c))
  is_offset = (is_whole and number.size == 4)
    or (is_whole and number.size == 2 and number.starts_with("0") and not has_offset)
    or (starts_with_time(word) and sign != "–")  // After an en dash, that's the end of a span.
  if is_offset { "{sign}{if is_whole { number } else { word }}" } else { none }
}

const span_words: [Str] = ["to", "until", "till", "til", "'til", "’til", "through", "thru"]

// As in "3:40", "to 3:40" or "until 4 pm".
fn is_end_of_span(start: Opening) -> Bool {
  word = start.name()
  is_linked = span_words.has(word.lower_ascii())
  end = if is_linked { start.joined[word.size..].trim() } else { start.joined }
  (hour, after_hour) = unicode.split_prefix_where(end, c => c is '0'..='9' | '.')
  starts_with_time(end)
    or (not hour.is_empty() and half_day.am_or_pm(after_hour.trim()) is not none)
}

fn starts_with_time(text: Str) -> Bool {
  (hour, some(rest)) = text.first_bytes(5).cut(':') else return false
  hour.parse_digits(10) is not none
    and rest.size >= 2
    and rest.first_bytes(2).parse_digits(10) is not none
}

// A line's fields are separated by spaces, commas, semicolons or bars.
fn split_field(text: Str) -> (Str, Str) {
  unicode.split_prefix_where(unicode.trim(text), c => not c.is_space() and c is not ',' | ';' | '|')
}
