// Refuses a line that's damaged, or whose time could be misread. Most of these are guesses at
// whether an event's first words are really more of its time.
import unicode
import zone { Zone }
import ./event_line { EventLine, When }
import ./half_day
import ./opening { Opening }
import ./problems { Problem }
import ./zones

// Returns the line's date and time, unless they're missing or in doubt. Only a line's first mistake
// is reported, so this order decides the message. A time that the clocks repeated or skipped is
// found later, since "1:30 this afternoon" isn't one.
pub fn check(line: EventLine, current_zone: Zone?) -> When {
  refuse_touching_span(line)
  if not line.has_time { fail Problem.bad_time }
  refuse_unread_zone(line)
  when = line.when else fail Problem.bad_time
  if line.deed.is_empty() { fail Problem.no_deed }

  // An am or a pm settles the half of the day, and otherwise the event's words may unsettle it.
  open_hour: Int? = if line.has_am_or_pm() { none } else { when.stamp.local_time().time.hour }
  refuse_rest_of_time(line, open_hour)
  refuse_span_read_as_offset(line)
  refuse_false_offset(line, when.stamp, current_zone)
  if open_hour is some(hour) { refuse_doubtful_half(line, when.stamp, hour) }
  when
}

// In "03:10-03:40 fed her", the second time would pass for an offset.
fn refuse_touching_span(line: EventLine) {
  if not line.after_digits.starts_with("-") or line.is_timestamp { return }
  if line.digits.count(":") == 1 and line.after_digits.get(1) is some('0'..='9') {
    fail span_problem(line.next_field)
  }
}

// In "3:10 -04:00 am", the second time has passed for an offset.
fn refuse_span_read_as_offset(line: EventLine) {
  if not line.offset.starts_with("-") or line.is_timestamp { return }
  if half_day.am_or_pm(line.deed) is not none { fail span_problem(line.next_field) }
}

// Offers to read the end of a span as an offset only if it would then be accepted.
fn span_problem(end: Str) -> Problem {
  if zone.parse("%z", end)?.offset is some(seconds) and zones.is_usual_offset(seconds) {
    return :span_or_offset(end)
  }

  :span_of_time
}

// What was read as an offset may be the start of the event, as in "03:10 +1000 steps", or the end
// of a span, as in "22:00 -06:00 night shift". That can't move the event if the log's zone has the
// same offset.
fn refuse_false_offset(line: EventLine, stamp: zone.ParsedTime, current_zone: Zone?) {
  // The zone's own offset is the way to write a time in the hour that the clocks repeat.
  claim if stamp.offset is some(seconds) and stamp.moment() is some(moment) {
    if current_zone?.offset_at(moment).seconds == seconds { succeeds }
  }

  seconds = stamp.offset else return
  moment = stamp.moment() else fail Problem.bad_time
  if current_zone?.offset_at(moment).seconds == seconds { return }

  word = line.next_field
  if not zones.is_usual_offset(seconds) { fail Problem.unusual_offset(word) }

  if current_zone is none { return }
  if line.is_plain_time() and word.strip_prefix("-") is some(end) and starts_with_time(end) {
    fail Problem.span_or_offset(word)
  }

  is_count_or_initial = word == "Z" or (word.to_int() is some(count) and count.abs() >= 1000)
  is_detached = not line.after_time.starts_with(word)
  if is_count_or_initial and is_detached { fail Problem.stray_word(word) }
}

// As in "11:30 last night". A leading zero, seconds or a T shows that a 24-hour clock was meant.
fn refuse_doubtful_half(line: EventLine, stamp: zone.ParsedTime, hour: Int) {
  if not line.is_plain_time() or line.digits.starts_with("0") { return }
  word = half_day.early_word_against(hour, line.deed) else return
  fail Problem.doubtful_half(word, line.written_time(), spelled_offset(stamp))
}

// The advice spells out any offset, since a Z or a +1000 after am or pm could be the event's.
fn spelled_offset(stamp: zone.ParsedTime) -> Text {
  (some(seconds), some(moment)) = (stamp.offset, stamp.moment()) else return ""
  zone.Offset { seconds, name: "" }.format(" UTC%:z", moment)
}

// The field after the time may be a zone that wasn't read, or was only partly read.
fn refuse_unread_zone(line: EventLine) {
  field = line.next_field
  if field is "UTC" | "GMT" and leading_hours(line.after_next_field) is some(hours) {
    fail Problem.stray_word(hours)
  }

  if line.has_offset() { return }
  if zones.is_abbreviation(field) { fail Problem.abbreviated_zone(field) }

  // Letters that touch the time, as in "3:10p" or "03:10est", may have been meant to change it.
  if line.after_time.get(0) is some(next) and next.is_letter() { fail Problem.bad_time }
}

// Returns what may be the rest of an offset after "UTC", as in " +8" or " - 5".
fn leading_hours(text: Str) -> Str? {
  trimmed = unicode.trim(text)
  (sign, unsigned) = unicode.split_prefix_where(trimmed, c => is_sign(c) or c.is_space())
  (number, _) = unicode.split_prefix_where(unsigned, c => c is '0'..='9' | ':')
  hours = try number.cut(':').0.to_int()
  if sign.is_empty() or hours > 14 { none } else { trimmed[..sign.size + number.size] }
}

// A part of the time that wasn't understood, as in "3:10 (pm)" or "3:10 - 3:40 pm", would pass for
// the start of the event, and leave it hours out. `open_hour` is the hour, if it had no am or pm.
fn refuse_rest_of_time(line: EventLine, open_hour: Int?) {
  deed: Str = line.deed
  has_offset = line.has_offset()

  // A fraction of a second or a needless "am" does no harm itself, but may hide what does.
  may_have_fraction = line.after_digits.starts_with(",") and line.digits.count(":") == 2
  after_fraction = if may_have_fraction { deed.trim_start_chars(numerals) } else { deed }
  after_half = half_day.am_or_pm(Opening(after_fraction).unquoted)?.rest else after_fraction

  var rests: List<Str> = [deed, after_fraction, after_half]
  rests.dedup()
  for rest in rests {
    start = Opening(rest)
    if stray_offset(start, has_offset) is some(word) { fail Problem.stray_word(word) }
    if is_end_of_span(start) { fail Problem.span_of_time }
    if open_hour is some(hour) and half_day.start_against(hour, start) is some(words) {
      fail Problem.stray_word(words)
    }

    for name in [start.name(), start.abbreviation()] {
      if zones.looks_like_one(name) and not has_offset { fail Problem.stray_word(name) }
    }
  }
}

const numerals = ascii_set("0123456789")

fn is_sign(c: Char) -> Bool { c is '+' | '-' | '−' | '–' }

// Finds an offset such as -0500, +5:30 or +08, whose sign is the last of the joiners.
fn stray_offset(start: Opening, has_offset: Bool) -> Text? {
  (_, sign) = unicode.split_suffix_where(start.joiners, c => is_sign(c))
  if sign.is_empty() { return none }

  (word, _) = event_line.split_field(start.joined)
  (number, after_number) = unicode.split_prefix_where(word, c => c is '0'..='9')
  is_whole = after_number.chars.all(c => opening.is_joiner(c))
  is_offset = (is_whole and number.size == 4)
    or (is_whole and number.size == 2 and number.starts_with("0") and not has_offset)
    or (starts_with_time(word) and sign != "–")  // After an en dash, that's the end of a span.
  if is_offset { "{sign}{if is_whole { number } else { word }}" } else { none }
}

const span_words: [Str] = ["to", "until", "till", "til", "'til", "’til", "through", "thru"]

// As in "3:40", "to 3:40" or "until 4 pm".
fn is_end_of_span(start: Opening) -> Bool {
  word = start.name()
  is_linked = span_words.has(word.lower_ascii())
  end = if is_linked { start.joined[word.size..].trim() } else { start.joined }
  (hour, after_hour) = unicode.split_prefix_where(end, c => c is '0'..='9' | '.')
  starts_with_time(end)
    or (not hour.is_empty() and half_day.am_or_pm(after_hour.trim()) is not none)
}

fn starts_with_time(text: Str) -> Bool {
  (hour, some(rest)) = text.first_bytes(5).cut(':') else return false
  hour.parse_digits(10) is not none
    and rest.size >= 2
    and rest.first_bytes(2).parse_digits(10) is not none
}
