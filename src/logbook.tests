// Makes logs whose meaning is known without reading them, and without the time zone database.
import ./almanac { utc }
import ./fixtures { Month }

// Offsets are in minutes. `usual` holds on the 15th of each month of 2026 from `first` to `last`,
// and `other` for the rest of the year.
pub table Town | zone: Str             | usual: Int | first: Int | last: Int | other: Int {
  london       | "Europe/London"       | 60         | 4          | 10        | 0
  st_johns     | "America/St_Johns"    | -150       | 3          | 10        | -210
  los_angeles  | "America/Los_Angeles" | -420       | 3          | 10        | -480
  kathmandu    | "Asia/Kathmandu"      | 345        | 1          | 12        | 345
  lord_howe    | "Australia/Lord_Howe" | 630        | 4          | 9         | 660
  kiritimati   | "Pacific/Kiritimati"  | 840        | 1          | 12        | 840
}

// There are few deeds, so that events often share a turn.
pub table Deed | words: Str                          | title: Str {
  fed          | "fed her"                           | "Fed Her"
  sang         | "sang & rocked"                     | "Sang & Rocked"
  fed_loudly   | "FED her"                           | "FED Her"
  paced        | "paced the landing from end to end" | "Paced the Landing from End to End"
}

pub type Minute = Int where 0 <= it < 1440
pub type Notation = by_zone | by_zone_with_am_or_pm | by_offset

// An event on the 15th of a month, at a minute of the day by the town's clocks.
pub data Jotting { town: Town, month: Month, minute: Minute, deed: Deed, notation: Notation }

fn Jotting.offset(self) -> Int {
  if @town.first <= @month + 1 <= @town.last { @town.usual } else { @town.other }
}

pub fn Jotting.date(self) -> Text { "2026-{(@month + 1).zero_pad(2)}-15" }

pub fn Jotting.moment(self) -> Moment { utc("{@date()}T00:00:00Z") + 1m * (@minute - @offset()) }

fn digital(minutes: Int) -> Text { "{(minutes / 60).zero_pad(2)}:{(minutes % 60).zero_pad(2)}" }

fn Jotting.twelve_hour(self) -> Text {
  "{(@minute / 60 + 11) % 12 + 1}:{(@minute % 60).zero_pad(2)} {if @minute < 720 { "am" } else { "pm" }}"
}

const months: [Str] = [
  "January", "February", "March", "April", "May", "June", "July", "August", "September", "October",
  "November", "December",
]

// The time that the poster should show.
pub fn Jotting.when(self) -> Text { "{@twelve_hour()}, 15 {months[@month]} 2026" }

fn Jotting.lines(self) -> Text {
  sign = if @offset() < 0 { "UTC-" } else { "+" }
  match @notation {
    :by_zone => "zone {@town.zone}\n{@date()} {digital(@minute)} {@deed.words}\n"
    :by_zone_with_am_or_pm => "zone {@town.zone}\n{@date()} {@twelve_hour()} {@deed.words}\n"
    :by_offset => "{@date()} {digital(@minute)} {sign}{digital(@offset().abs())} {@deed.words}\n"
  }
}

pub fn log_of(jottings: [Jotting]) -> Text { jottings.map(jotting => jotting.lines()).join("") }

// The day of a month's jottings, or one beside it.
pub type NearFifteenth = Int where 14 <= it <= 16
pub data Day { month: Month, number: NearFifteenth }

pub fn Day.written(self) -> Text { "2026-{(@month + 1).zero_pad(2)}-{@number}" }

// Events that are scattered over the day, the year and the world.
pub fn scattered(count: Size) -> List<Jotting> {
  List.filled_by(count, n => Jotting {
    town: Town.all[n % 6],
    month: n * 5 % 12,
    minute: n * 317 % 1440,
    deed: Deed.all[n / 2 % 4],
    notation: Notation.all[n / 4 % 3],
  })
}
