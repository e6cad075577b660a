import time
import zone
import ./almanac { utc }
import ./bill { Act }
import ./diary { Event }

pub fn act_at(moment: Moment, deed: Str) -> Act {
  Act(Event { moment, clock: zone.Offset { seconds: 0, name: "" }, date: time.date(moment), deed })
}

// Takes a time in UTC on the day of an equinox.
pub fn equinox_act(clock: Str, deed: Str) -> Act { act_at(utc("2026-03-20T{clock}:00Z"), deed) }

pub const fortnight: Str = embed "../examples/night-feeds.log"

// A log in which no two events are alike.
pub fn bottles(count: Size) -> Text {
  lines = List.filled_by(count, n => {
    "{utc("2026-11-02T00:30:00Z") + 157m * n} gave bottle number {n + 1}\n"
  })

  lines.join("")
}

// Few deeds and few hours, so that generated events often share a turn or tie.
pub data Entry { month: Month, half_hour: HalfHour, is_feed: Bool }
pub type Month = Int where 0 <= it < 12
pub type HalfHour = Int where 0 <= it < 48

pub fn acts_of(entries: [Entry]) -> List<Act> {
  entries.map(entry => {
    moment = utc("2026-01-01T00:00:00Z") + 720h * entry.month + 30m * entry.half_hour
    act_at(moment, if entry.is_feed { "fed her" } else { "sang" })
  })
}
