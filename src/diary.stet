// Reads the user's log, whose lines are events such as "2026-11-03 03:10 warmed a bottle".
import time { Date }
import unicode
import zone { Zone }
import ./doubts
import ./event_line { EventLine, When }
import ./problems { Problem }
import ./zones

// `clock` is the offset from UTC that the event was logged in. `date` is as it was written, which
// for 24:00 is the day before the one that the clock shows.
pub data Event { moment: Moment, clock: zone.Offset, date: Date, deed: Text }

pub data BadLine { number: Int, problem: Problem }

// Times are read in `first_zone` until a line such as "zone Asia/Tokyo" changes it.
pub fn read(log: [u8], take first_zone: Zone?) -> List<Event> {
  var events = List<Event>(), current_zone = first_zone, number = 0
  for bytes in lines_in(log.strip_prefix("\u{feff}") else log) {
    number += 1
    {
      text = bytes.utf8() else fail Problem.not_utf8
      for piece in unicode.split_where(text, c => is_unnumbered_break(c)) {
        line = unicode.trim(piece)
        (word, rest) = event_line.split_field(line)
        if word.trim_suffix(":").equals_no_case_ascii("zone") {
          current_zone = zones.named(unicode.trim(rest))
        } else if not line.is_empty() and not line.starts_with("#") {
          events.push(read_event(line, current_zone))
        }
      }
    } catch problem {
      fail BadLine { number, problem }
    }
  }

  events
}

// A line ends with LF, CR LF or CR. If a lone CR were only a space, one event would swallow the
// rest.
fn lines_in(log: [u8]) -> List<[u8]> {
  var lines = List<[u8]>()
  for piece in log.split('\n') {
    for line in (piece.strip_suffix("\r") else piece).split('\r') { lines.push(line) }
  }

  lines
}

// These end a line too, but most editors don't count them, so a message doesn't either.
fn is_unnumbered_break(c: Char) -> Bool {
  c is '\u{b}' | '\u{c}' | '\u{85}' | '\u{2028}' | '\u{2029}'
}

fn read_event(text: Str, current_zone: Zone?) -> Event {
  line = EventLine(text)
  When { date, stamp } = doubts.check(line, current_zone)
  zones.event_at(stamp, current_zone, date, take line.deed)
}
