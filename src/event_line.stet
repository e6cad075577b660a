// Cuts a line such as "2026-11-03 3:10 pm UTC fed her" into its parts. Nothing is refused here.
import time { Date }
import unicode
import zone
import ./half_day

// `date` is as it was written, even if the time is 24:00.
pub data When { date: Date, stamp: zone.ParsedTime }

pub data EventLine {
  is_timestamp: Bool,  // whether a T follows the date
  digits: Str,         // the time's figures, with any colon after them
  after_digits: Str,
  has_time: Bool,   // whether the digits begin with an hour and a colon
  after_time: Str,  // what follows the digits and any am or pm
  next_field: Str,  // the first field of that, which is where an offset would be
  after_next_field: Str,
  offset: Str,  // the offset from UTC that was read there, or else ""
  when: When?,  // none if there's no such date and time
  deed: Text,
}

const separators = ascii_set(",;:| \t")

pub fn EventLine.new(text: Str) -> EventLine {
  (date, after_date) = unicode.split_prefix_where(text, c => c is '0'..='9' | '-')
  (digits, after_digits) = unicode.split_prefix_where(
    unicode.trim(after_date.trim_prefix("T").trim_prefix(",")),
    c => c is '0'..='9' | ':' | '.',
  )

  (clock_time, after_time) = read_time(digits.trim_suffix(":"), after_digits)
  (field, after_next_field) = split_field(after_time)
  next_field = field.trim_suffix(":")
  offset = read_offset(next_field, touches_time: after_time.starts_with(next_field))
  words = if offset.is_empty() { after_time } else { after_next_field }
  EventLine {
    is_timestamp: after_date.starts_with("T"),
    digits,
    after_digits,
    has_time: clock_time is not none,
    after_time,
    next_field,
    after_next_field,
    offset,
    when: if clock_time is some(shown) { read_when(date, shown, offset) } else { none },
    deed: unicode.words(words.trim_start_chars(separators).trim_prefix("- ")).join(" "),
  }
}

pub fn EventLine.written_time(self) -> Str { @digits.trim_suffix(":") }

// Whether the time is as a person would write it, with no seconds and no T.
pub fn EventLine.is_plain_time(self) -> Bool {
  not @is_timestamp and @written_time().count(":") == 1
}

pub fn EventLine.has_am_or_pm(self) -> Bool { @after_time.size != @after_digits.size }

pub fn EventLine.has_offset(self) -> Bool { not @offset.is_empty() }

// A line's fields are separated by spaces, commas, semicolons or bars.
pub fn split_field(text: Str) -> (Str, Str) {
  unicode.split_prefix_where(unicode.trim(text), c => not c.is_space() and c is not ',' | ';' | '|')
}

// Returns the time as a 24-hour clock shows it, and what's left of `rest` after any am or pm. That
// has to be a field of its own, apart from dots and a colon.
fn read_time(digits: Str, rest: Str) -> (Text?, Str) {
  (hour_digits, some(minutes)) = digits.cut(':') else return (none, rest)
  hour = hour_digits.to_int() else return (none, rest)
  if hour > 24 { return (none, rest) }

  (field, after_field) = split_field(rest)
  if half_day.am_or_pm(field) is some(half)
      and half.rest.trim_chars(".") is "" | ":"
      and half.hour_of_day(hour) is some(hour_of_day) {
    return ("{hour_of_day.zero_pad(2)}:{minutes}", after_field)
  }

  ("{hour.zero_pad(2)}:{minutes}", rest)
}

// Returns "" if the field isn't an offset. After a space, a bare one needs all four digits, since
// "+10 ml of milk" is an event.
fn read_offset(field: Str, touches_time: Bool) -> Str {
  if field is "Z" | "UTC" | "GMT" { return "Z" }

  signed = field.trim_prefix("UTC").trim_prefix("GMT")
  is_number = signed.get(0) is some('+' | '-') and signed.get(1) is some('0'..='9')
  if not is_number { return "" }
  if touches_time or signed != field or signed.bytes.count(b => b.is_digit()) == 4 { return signed }
  ""
}

fn read_when(date: Str, clock_time: Str, offset: Str) -> When? {
  stamp = try zone.parse_iso8601("{date}T{clock_time}{offset}")
  day = try zone.parse_iso8601(date)
  When { date: day.local_time().date, stamp }
}
