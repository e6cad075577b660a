import time
import zone
import ./almanac { utc }
import ./bill { Act }
import ./diary { Event }

pub fn act_at(moment: Moment, deed: Str) -> Act {
  Act(Event { moment, clock: zone.Offset { seconds: 0, name: "" }, date: time.date(moment), deed })
}

// Takes a time in UTC on the day of an equinox.
pub fn equinox_act(clock: Str, deed: Str) -> Act { act_at(utc("2026-03-20T{clock}:00Z"), deed) }

pub const fortnight: Str = """
  zone Europe/London
  2026-11-02 00:10 warmed a bottle
  2026-11-02 03:40 changed a nappy in the dark
  2026-11-03 01:35 hummed the same song twice
  2026-11-04 04:15 found the other sock
  2026-11-05 05:50 ate toast over the sink
  2026-11-06 00:10 warmed a bottle
  2026-11-07 02:45 paced the landing
  2026-11-08 23:20 folded very small clothes
  2026-11-11 00:00 warmed a bottle
  2026-11-12 04:20 achieved a burp
  2026-11-13 11:45 reheated the same tea
  2026-11-15 16:00 sat down
  """

// A log in which no two events are alike.
pub fn bottles(count: Size) -> Text {
  lines = List.filled_by(count, n => {
    "{utc("2026-11-02T00:30:00Z") + 157m * n} gave bottle number {n + 1}\n"
  })

  lines.join("")
}

// Few deeds and few hours, so that generated events often share a turn or tie.
pub data Entry { month: Month, half_hour: HalfHour, is_feed: Bool }
pub type Month = Int where 0 <= it < 12
pub type HalfHour = Int where 0 <= it < 48

pub fn acts_of(entries: [Entry]) -> List<Act> {
  entries.map(entry => {
    moment = utc("2026-01-01T00:00:00Z") + 720h * entry.month + 30m * entry.half_hour
    act_at(moment, if entry.is_feed { "fed her" } else { "sang" })
  })
}
