// What can be wrong with a line of the log, and how to tell the user to mend it.
pub type Problem =
  | not_utf8
  | bad_time
  | no_deed
  | span_of_time
  | span_or_offset(Text)
  | stray_word(Text)
  | doubtful_half(word: Text, time: Text, offset: Text)
  | unusual_offset(Text)
  | no_zone
  | abbreviated_zone(Text)
  | unknown_zone(Text)
  | zone_without_summer(Text)
  | backward_zone(Text)
  | repeated_time(first: Text, second: Text)
  | repeated_odd_time(first: Text, second: Text)
  | skipped_time

// Any message that advises a new time or offset needs this, since an event can look like more of
// that when it didn't before: "23:10 am so tired" is accepted, and "23:10 UTC-05:00 am" is a span.
// Likewise "tonight" is the fourth word of "11:30 EST fed her tonight", until EST is taken out.
const event_advice: Str = `An event such as "15:00 min feed" or "am so tired" can go in quotes, and one that names a part of the day, such as "night", may need am or pm in its time`

pub fn Problem.message(self) -> Text {
  match self {
    :not_utf8 => "this isn't UTF-8 text"
    :bad_time => "expected a date, a time and an event, as in: 2026-11-03 03:10 warmed a bottle"
    :no_deed => "there's a time here, but no event"
    :span_of_time => "this looks like a span of time. Give one time. {event_advice}"
    :span_or_offset(end) => "this looks like a span of time. Give one time, or if that's an offset from UTC, write it as UTC{end}. {event_advice}"
    :stray_word(word) => "'{word}' may be part of the time. If so, write it as in 3:10 pm UTC-05:00, or replace a zone with a line such as 'zone America/New_York'. If not, put the event in quotes. {event_advice}"
    :doubtful_half(word, time, offset) => "'{word}' may mean the other half of the day. Write the time as {time} am{offset} or {time} pm{offset}, with a space after it, or put the event in quotes"
    :unusual_offset(word) => "'{word}' isn't a usual offset from UTC. Give just one time, and if the event begins that way, put it in quotes. {event_advice}"
    :no_zone =>
      "which time zone is this? Put a line such as 'zone Europe/London' above it, or use --zone"
    :abbreviated_zone(name) => "'{name}' looks like a time zone. Use an offset such as UTC-05:00 in its place, or replace it with a line such as 'zone America/New_York'. If it isn't one, put the event in quotes. {event_advice}"
    :unknown_zone(name) => "there's no time zone called '{name}'. Use a name such as Europe/London"
    :zone_without_summer(name) =>
      "'{name}' could be meant with summer time or without it. Use a place such as America/New_York"
    :backward_zone(name) => "'{name}' could be meant as ahead of UTC or behind it, since such names have their signs reversed. Use a place such as America/New_York"
    :repeated_time(first, second) => "the clocks went back, so this time came twice. Write {first} after it for the first, or {second} for the second, with spaces around it. {event_advice}"
    :repeated_odd_time(first, second) => "the clocks went back, so this time came twice. Replace the date and time with {first} for the first, or {second} for the second. {event_advice}"
    :skipped_time => "the clocks went forward, and skipped this time"
  }
}
