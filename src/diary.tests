import tzdata
import ./almanac { Second, utc }

fn in_london(log: Str) -> List<Event> { read(log, zones.named("Europe/London")) }

// This has every zone of the database, whether or not a log may name it.
fn clocks_of(name: Str) -> Zone { tzdata.load(name) else panic("{name} should be a zone") }

fn moments(log: Str) -> List<Moment> { in_london(log).map(event => event.moment) }

fn problem_with(line: Str) -> Problem? {
  _ = in_london(line) catch BadLine(bad) { return bad.problem }
  none
}

test "a time may be written in many ways" {
  line = each(
    "2026-07-03 15:10 fed the cat",
    "\u{feff}  2026-07-03\t15:10:00   fed  the\tcat \r\n",
    "2026-07-03,15:10,fed the cat",
    "2026-07-03 15:10: fed the cat",
    "2026-07-03 15:10 - fed the cat",
    "2026-07-03 3:10pm fed the cat",
    "2026-07-03 3:10 pm; fed the cat",
    "2026-07-03 3:10 pm|fed the cat",
    "2026-07-03 3:10 pm... fed the cat",
    "2026-07-03 14:10 UTC; fed the cat",
    "2026-07-03 19:40 +05:30|fed the cat",
    "2026-07-03 3:10\u{202f}P.M., fed the cat",
    "2026-07-03T14:10:00.000Z fed the cat",
    "2026-07-03 14:10 UTC fed the cat",
    "2026-07-03T09:10-05:00 fed the cat",
    "2026-07-03 09:10:00-05 fed the cat",
    "2026-07-03 9:10 am -0500 fed the cat",
    "2026-07-03 19:55 UTC+05:45 fed the cat",
  )
  expect in_london(line).map(event => (event.moment, event.deed))
    == [(utc("2026-07-03T14:10:00Z"), "fed the cat")]
}

expect moments("2026-01-03 12:10 am a\n2026-01-03 12:10 pm b")
  == [utc("2026-01-03T00:10:00Z"), utc("2026-01-03T12:10:00Z")]

expect in_london("2026-01-03 03:10 +10 ml of milk")[0].deed == "+10 ml of milk"
expect in_london("2026-01-03 23:10 am still awake")[0].deed == "am still awake"
expect in_london("2026-01-03 03:10 -5 outside")[0].deed == "-5 outside"
expect moments("# A comment\n\n") == []

test "each line is an event, however lines end" {
  end = each("\n", "\r\n", "\r")
  log = "# Monday{end}2026-01-03 03:10 fed her{end}{end}2026-01-03 04:10 sang{end}"
  expect in_london(log).map(event => event.deed) == ["fed her", "sang"]
  expect in_london("{log}oops") fails BadLine { number: 5, problem: :bad_time }
}

test "an event isn't swallowed after a word processor's line break" {
  expect in_london("2026-01-03 03:10 fed her\u{2028}2026-01-03 04:10 sang").size == 2
}

test "no space but a tab or a blank joins two events, or hides one in a comment" {
  for code in 0..0x10000 {
    c = Char.of(u32(code)) else continue
    if not c.is_space() or c == '\t' or unicode.category(c).label == "Zs" { continue }
    log = "# Monday{c}2026-01-03 03:10 fed her{c}2026-01-03 04:10 sang{c}"
    expect in_london(log).map(event => event.deed) == ["fed her", "sang"]
  }
}

test "a zone line changes the clock for the lines below it" {
  expect moments("2026-01-03 09:00 packed\nzone Asia/Tokyo\n2026-01-05 09:00 unpacked")
    == [utc("2026-01-03T09:00:00Z"), utc("2026-01-05T00:00:00Z")]
}

// A name misleads if its number isn't its hours ahead of UTC, or if it has no summer time although
// a place that goes by it in winter does. NOTES.md has GMT and HST mean no summer time.
test "a zone is refused if its name would mislead, and is otherwise read by its own clocks" {
  january = utc("2026-01-15T03:10:00Z")
  july = utc("2026-07-15T03:10:00Z")
  seasons = tzdata.names().map(name => {
    (name, clocks_of(name).offset_at(january), clocks_of(name).offset_at(july))
  })

  for (name, winter, summer) in seasons {
    stated_hours = name.cut_text("GMT").1?.to_int()
    has_wrong_hours = stated_hours is some(hours) and hours * 3600 != winter.seconds
    lacks_summer = name is not "GMT" | "HST"
      and winter == summer
      and seasons.any(((_, first, second)) => first.name == name and second.dst)

    log = "zone {name}\n{clocks_of(name).format("%F %R", july)} woke"
    expect (name, moment_of(log))
      == (name, if has_wrong_hours or lacks_summer { none } else { july })
  }
}

test "a time that's in doubt is refused" {
  expect problem_with("2026-10-25 01:30 fed her") == :repeated_time("+01:00", "+00:00")
  expect moments("2026-10-25 01:30 +01:00 fed her") == [utc("2026-10-25T00:30:00Z")]
  expect problem_with("2026-03-29 01:30 fed her") == :skipped_time
  expect problem_with("2026-01-03 03:10-03:40 fed her") == :span_of_time
  expect problem_with("2026-01-03 03:10 EST fed her") == :abbreviated_zone("EST")
  expect problem_with("2026-01-03 3:10p fed her") == :bad_time
  expect read("\n2026-01-03 03:10 fed her", none) fails BadLine { number: 2, problem: :no_zone }
}

test "a part of the time is never taken for the start of the event" {
  (line, word) = each(
    ("3:10, pm, fed her", "pm"),
    ("3:10 (PM) fed her", "PM"),
    ("3:10 pm—fed her", "pm"),
    ("3:10 p. m. fed her", "p. m."),
    ("3:10 pm-3:40 pm fed her", "pm"),
    ("0:10 pm fed her", "pm"),
    ("03:10 pm's feed", "pm"),
    ("12:10 (a.m.) fed her", "a.m."),
    ("03:10,UTC,fed her", "UTC"),
    ("03:10 utc fed her", "utc"),
    ("3:10 pm est fed her", "est"),
    ("03:10 [EST] fed her", "EST"),
    ("03:10 America/New_York fed her", "America/New_York"),
    ("03:10,-0500,fed her", "-0500"),
    ("03:10 +5:30 fed her", "+5:30"),
    ("03:10 −05:00 fed her", "−05:00"),
    ("03:10 UTC +05:00 fed her", "+05:00"),
  )

  expect problem_with("2026-01-03 {line}") == :stray_word(word)
}

test "a zone or a half of the day isn't ignored for being written another way" {
  line = each(
    "2026-07-03T10:10:00,123456789+09:00 fed her",  // This is how `date -Ins` prints a time.
    "2026-07-03 10:10 SGT fed her",
    "2026-07-03 10:10 +08 fed her",
    "2026-07-03 10:10 UTC +8 fed her",
    "2026-07-03 10:10 am-04:00 fed her",
    "2026-07-03,10:10,Z,fed her",
    "2026-07-03 10:10 Canada/Pacific fed her",
    "2026-07-03 10:10 to 11 pm fed her",
    "2026-07-03 10:10 until 11:40 pm fed her",
    "2026-07-03 11:30 at night fed her",
    "2026-07-03 12:00 midnight fed her",
  )

  expect problem_with(line) is not none
}

test "the start of an event or the end of a span isn't taken for an offset" {
  line = each(
    "03:10 -1000 steps",
    "03:10 +2000 steps",
    "3:10 am Z woke up",
    "03:10:00-03:40 fed her",
    "03:10 -03:40 fed her",
    "3:10 pm -11:00 pm fed her",
  )

  expect problem_with("2026-07-03 {line}") is not none
}

test "a span of time is refused however it's joined" {
  expect problem_with("2026-01-03 3:10{each("-", " - ", "–", " — ", " to ", ",")}3:40 pm fed her")
    == :span_of_time
}

test "an event may begin with something that's only like a time" {
  (time, deed) = each(
    ("03:10", "\"PM visited\""),
    ("03:10", "\"PM's speech\""),
    ("3:10 am", "PM's speech"),
    ("3:10 am", "PM visited"),
    ("03:10,", "am so tired"),
    ("03:10 +00:00", "(GMT) fed her"),
    ("03:10", "estimated the milk"),
    ("03:10", "w/ the baby"),
    ("03:10", "wet/dirty nappy"),
    ("03:10", "P.T.A. minutes"),
    ("03:10", "· pmt again"),
    ("03:10", "· am/was tired"),
    ("03:10", "1:1 with the cat"),
    ("03:10", "1000 steps"),
    ("03:10", "to bed"),
    ("03:10", "wet nappy"),
    ("03:10", "cat sick"),
    ("03:10", "LEFT side"),
    ("03:10", "Zzz"),
    ("03:10", "2 amber teething beads"),
    ("03:10", "until she slept"),
    ("03:10", "at night she sings"),
    ("03:10", "midnight snack"),
    ("03:10", "🍼 10:30 on the timer"),
    ("03:10", "– 1000 steps"),
    ("03:10 UTC", "+120 ml of milk"),
    ("03:10:00,", "120 ml of milk"),
  )

  expect in_london("2026-01-03 {time} {deed}").map(event => (event.moment, event.deed))
    == [(utc("2026-01-03T03:10:00Z"), deed)]
}

// Returns none if the line is refused.
fn moment_of(line: Str) -> Moment? {
  moments(line)[0] catch _ { none }
}

test "whatever punctuation is around a pm or a zone, it's obeyed or the line is refused" {
  (mark, meant) = each(
    ("pm", "14:10"),
    ("P.M.", "14:10"),
    ("UTC", "03:10"),
    ("gmt", "03:10"),
    ("EST", "08:10"),
    ("-05:00", "08:10"),
    ("Asia/Dhaka", "21:10"),
  )

  for before in ["", " ", ",", ", ", ";", " | ", ": ", " - ", " – ", " (", " ["] {
    for after in [" ", ",", ";", "|", ": ", ". ", "- ", "—", ") ", "] "] {
      moment = moment_of("2026-07-03 3:10{before}{mark}{after}fed her") else continue
      expect (before, after, zone.format("%R", moment)) == (before, after, meant)
    }
  }
}

fn expect_obeyed_or_refused(line: Str, meant: Moment) {
  if moment_of(line) is some(moment) { expect "{line}: {moment}" == "{line}: {meant}" }
}

fn every_sign() -> List<Char> {
  List
    .filled_by(0x20000, code => Char.of(u32(code)))
    .filter_map(c => c)
    .filter(c => unicode.is_punctuation_or_symbol(c))
}

test "no punctuation or symbol in Unicode hides a pm, a midnight's am or a zone" {
  set_time_limit(120s)
  (time, word, meant) = each(
    ("03:10", "pm", "15:10"),
    ("03:10", "P.M.", "15:10"),
    ("03:10:00", "p m", "15:10"),
    ("12:10", "am", "00:10"),
    ("3:10 pm", "EST", "20:10"),
    ("03:10", "E.T.", "08:10"),
  )

  london = zones.named("Europe/London")
  wanted = utc("2026-01-03T{meant}:00Z")
  for sign in every_sign() {
    var starts: List<Text> = ["{word}{sign}fed", "{word}{sign}s", "{sign}{word} fed"]
    if word == "EST" { starts.push("pm{sign}EST fed") }
    if unicode.category(sign).label == "So" { starts.push("{sign}\u{fe0f} {word} {sign} fed") }

    for start in starts {
      events = read("2026-01-03 {time} {start} her", london) catch _ { continue }
      expect (start, events[0].moment) == (start, wanted)
    }
  }
}

test "no punctuation or symbol hides the pm that ends a span" {
  for sign in every_sign().filter(c => Int(c) < 0x2100) {
    expect problem_with("2026-01-03 09:10 to 11 pm{sign}fed her") == :span_of_time
  }
}

test "a pm or a zone is part of the event inside any quotes, and only there" {
  ranges = unicode.property_ranges("Quotation_Mark") else panic("that should be a property")
  word = each("pm", "EST")
  for quote in every_sign()
      .filter(c => ranges.chunks(2).any(ends => ends[0] <= Int(c) <= ends[1])) {
    for deed in ["{quote}{word}/fed her{quote}", "· {quote}{word}{quote} visited"] {
      expect in_london("2026-01-03 03:10 {deed}").map(event => (event.moment, event.deed))
        == [(utc("2026-01-03T03:10:00Z"), deed)]
    }

    for deed in ["{quote}{quote} {word} fed her", "{quote}{word} fed Zoë's cat"] {
      expect problem_with("2026-01-03 03:10 {deed}") == :stray_word(word)
    }
  }
}

// The spellings come from the time zone database, and not from the parser's lists. By NOTES.md, the
// two kinds that are left out are events: "+10 ml" and "Turkey sandwich".
test "a zone that's given by its name or its abbreviation is obeyed, or the line is refused" {
  moment = utc(each("2005-01-15T03:10:00Z", "2026-01-15T03:10:00Z", "2026-07-15T03:10:00Z"))
  for name in tzdata.names() {
    clocks = clocks_of(name)
    wall = clocks.format("%F %R", moment)
    if name.has('/') { expect_obeyed_or_refused("{wall} {name} fed her", moment) }

    short = clocks.offset_at(moment).name
    if (short.to_int() else 0).abs() is not 10..=14 {
      expect_obeyed_or_refused("{wall} {short} fed her", moment)
    }
  }
}

test "however a morning's time is written, a zone after it is obeyed or the line is refused" {
  (mark, meant) = each(
    ("Z", "03:10"),
    ("UTC", "03:10"),
    ("UTC +2", "01:10"),
    ("GMT - 5", "08:10"),
    ("+02", "01:10"),
    ("+ 02:00", "01:10"),
    ("–0500", "08:10"),
    ("-05:00", "08:10"),
    ("ET", "07:10"),
    ("Brazil/East", "06:10"),
  )

  for time in ["3:10", "03:10:00", "03:10:00.000", "03:10:00,000"] {
    for half in ["", " am", ", A.M.", " (am)"] {
      for before in ["", " ", ",", " | ", " — ", " (", " <", " @", " \u{200e}"] {
        if before == "" and half != "" and mark[0].is_letter() { continue }  // As in "amUTC".
        line = "2026-07-03 {time}{half}{before}{mark} fed her"
        expect_obeyed_or_refused(line, utc("2026-07-03T{meant}:00Z"))
      }
    }
  }
}

test "however an evening's time is written, it's read as the evening or refused" {
  var evenings: List<Text> = ["pm", "p m", "at night", "in the evening", "Tonight"]
  for joiner in ["-", "–", "~", "→", "to", "TO", "until", "till", "'til", "through"] {
    for end in ["11 pm", "11PM", "11:40 pm", "11.40 p.m."] { evenings.push("{joiner} {end}") }
  }

  for time in ["9:10", "9:10:00", "9:10:00,000"] {
    for evening in evenings {
      for before in [" ", ", ", " (", " \u{200e}"] {
        line = "2026-01-03 {time}{before}{evening} fed her"
        expect_obeyed_or_refused(line, utc("2026-01-03T21:10:00Z"))
      }
    }
  }
}

// The hours at which each word says that the 24-hour clock's reading is wrong.
const telling_words: [(Str, [Int])] = [
  ("pm", [1, 2, 3, 4, 5, 6, 7, 8, 9, 10, 11]),
  ("Afternoon", [1, 2, 3, 4, 5, 6, 7, 8, 9, 10, 11]),
  ("EVENING", [1, 2, 3, 4, 5, 6, 7, 8, 9, 10, 11]),
  ("night", [6, 7, 8, 9, 10, 11, 12]),
  ("toNight", [6, 7, 8, 9, 10, 11, 12]),
  ("midnight", [6, 7, 8, 9, 10, 11, 12]),
  ("morning", [12]),
  ("nightlight", []),
  ("fortnight", []),
  ("mornings", []),
  ("noon", []),
  ("am", []),
]

test "a part of the day is refused just where it's early in the event and the time is open to it" {
  (lead, tail, is_early) = each(
    ("this ", " fed her", true),
    ("o'clock ", "", true),
    ("🌙 2 fed,her/3", "'s", true),
    ("nai\u{308}ve 夜中 ", "!", true),
    ("'til ", " at Zoë's", true),
    ("\"Dune\" last ", "", true),
    ("sang \"", " fever\"", true),
    ("slept through the ", "", false),
    ("it's a ", "", false),
    ("\"so she slept\" ", "", false),
    ("\"", " feed\"", false),
    ("“last ", "” again", false),
    ("\"\"Dune\" ", "\"", false),
  )

  london = zones.named("Europe/London")
  for (word, hours) in telling_words {
    for hour in 0..24 {
      moment = utc("2026-01-03T{hour.zero_pad(2)}:30:00Z")
      for (pattern, is_open) in [
        ("%F %-H:%M", true),
        ("%F,%-H:%M:", true),
        ("%F %-H:%MZ", true),
        ("%F %-H:%M +00:00", true),
        ("%F %H:%M", hour >= 10),
        ("%F %-H:%M:%S", false),
        ("%FT%-H:%M", false),
        ("%F %-I:%M %p", false),
      ] {
        line = "{zone.format(pattern, moment)} {lead}{word}{tail}"
        found: Moment? = read(line, london)[0].moment catch _ { none }
        is_in_doubt = is_early and is_open and hours.has(hour)
        expect (line, found) == (line, if is_in_doubt { none } else { moment })
      }
    }
  }
}

test "24:00 is put in doubt by a phrase straight after it, but not by an early word" {
  expect problem_with("2026-01-03 24:00 in the evening sang") == :stray_word("in the evening")
  expect moments("2026-01-03 24:00 this evening sang") == [utc("2026-01-04T00:00:00Z")]
}

test "a line with several mistakes is refused for the first that's looked for" {
  (line, problem) = each(
    ("2026-02-30 25:10-03:40", Problem.span_of_time),
    ("2026-02-03 25:10 EST fed her", Problem.bad_time),
    ("2026-02-30 03:10 EST", Problem.abbreviated_zone("EST")),
    ("2026-02-30 03:10 UTC +8", Problem.stray_word("+8")),
    ("2026-02-30 03:10", Problem.bad_time),
    ("2026-07-03 11:30 +2000 at night", Problem.stray_word("at night")),
    ("2026-07-03 11:30 +2000 last night", Problem.unusual_offset("+2000")),
    ("0000-01-01 11:30 UTC+14:00 last night", Problem.bad_time),
  )

  expect problem_with(line) == problem
}

test "the lines that README.md warns of are read as it says" {
  (line, moment, deed) = each(
    ("9:30 to 10 rocked her", "09:30", "to 10 rocked her"),
    ("09:30 till midnight", "09:30", "till midnight"),
    ("22:00 - 2026-11-03 06:00 night shift", "22:00", "2026-11-03 06:00 night shift"),
    ("12:10 Am I awake", "00:10", "I awake"),
    ("03:10 :) she smiled", "03:10", ") she smiled"),
    ("03:10 ;) she winked", "03:10", ") she winked"),
    ("03:10 \":) she smiled\"", "03:10", "\":) she smiled\""),
  )

  expect in_london("2026-11-02 {line}").map(event => (event.moment, event.deed))
    == [(utc("2026-11-02T{moment}:00Z"), deed)]
}

test "a count is read as an offset in a log with no zone, or in a zone that has that offset" {
  log = "{each("", "zone Australia/Brisbane\n")}2026-11-02 03:10 +1000 steps"
  expect read(log, none).map(event => (event.moment, event.deed))
    == [(utc("2026-11-01T17:10:00Z"), "steps")]
}

test "an event that begins with a count or an initial keeps it and its time, or is refused" {
  var words = "ABCDEFGHIJKLMNOPQRSTUVWXYZ".chars.map(letter => "{letter}")
  for count in 0..=2500 { words.extend(["+{count}", "-{count}"]) }

  time = each("03:10", "03:10:00", "3:10 am")
  for word in words {
    events = in_london("2026-07-03 {time} {word} steps") catch _ { continue }
    expect events.map(event => (event.deed, event.moment))
      == [("{word} steps", utc("2026-07-03T02:10:00Z"))]
  }
}

test "a span is refused, unless it has seconds and its end is all that an offset would be" {
  for minute in 0..1440 {
    end = "{(minute / 60).zero_pad(2)}:{(minute % 60).zero_pad(2)}"
    is_like_offset = minute <= 720 and minute % 30 == 0
    for start in ["00:00:00", "00:00 ", "12:00 am "] {
      expect (moment_of("2026-07-03 {start}-{end} fed her") is not none)
        == (is_like_offset and start == "00:00:00")
      expect moment_of("2026-07-03 {start}-{end} am fed her") is none
    }
  }
}

// Read as a span, the line's time is one that the zone's clocks showed.
test "what may be a shift is accepted just when it's the same moment as a span and as an offset" {
  name = each("Europe/London", "America/New_York", "America/St_Johns", "Pacific/Pago_Pago")
  pattern = each("%F %R ", "%F %-I:%M %p ", "%F,%-I:%M%P\t", "%F %R: ")
  clocks = clocks_of(name)
  for day in [utc("2026-07-03T22:00:00Z")] + changes_since(2026, clocks) {
    for moment in [day - 61m, day - 1m, day, day + 59m] {
      for half_hours in 0..=24 {
        clock = zone.Offset { seconds: -1800 * half_hours, name: "" }
        start = clock.format(pattern, moment)
        end = "{(half_hours / 2).zero_pad(2)}:{(half_hours % 2 * 30).zero_pad(2)}"
        log = "zone {name}\n{start}-{end} late shift"
        is_same = clocks.format(pattern, moment) == start
        expect (log, moment_of(log)) == (log, if is_same { moment } else { none })
        expect read("{start}-{end} landed", none)[0].moment == moment
      }
    }
  }
}

test "every zone's own offset is obeyed" {
  moment = utc(each("1985-01-15T03:10:00Z", "2026-01-15T03:10:00Z", "2026-07-15T03:10:00Z"))
  for name in tzdata.names() {
    clocks = clocks_of(name)
    var patterns: List<Str> = ["%F %R UTC%:z", "%F %T %:z", "%FT%R %:z", "%FT%T%z", "%F %T UTC%z"]
    if clocks.offset_at(moment).seconds >= 0 { patterns.push("%F %R %:z") }
    for pattern in patterns {
      expect moments("{clocks.format(pattern, moment)} woke") == [moment]
    }

    for pattern in ["%F %R %:z", "%F %T %z"] {
      line = "{clocks.format(pattern, moment)} woke"
      expect read(line, clocks)[0].moment == moment and read(line, none)[0].moment == moment
    }
  }
}

// Returns the times at which the clocks change, from the start of `year` to the end of 2026.
fn changes_since(year: Int, clocks: Zone) -> List<Moment> {
  end = utc("2027-01-01T00:00:00Z")
  var changes = List<Moment>(), after = utc("{year}-01-01T00:00:00Z")
  while clocks.next_change(after) is some(change) and change < end {
    changes.push(change)
    after = change
  }

  changes
}

test "every zone's own offset is obeyed on both sides of a clock change" {
  pattern = each("%F %R %z", "%F %R %:z", "%F %T %z")
  for name in tzdata.names() {
    clocks = clocks_of(name)
    for change in changes_since(2026, clocks) {
      for minutes in [-61, -60, -30, -1, 0, 30, 59, 60] {
        moment = change + 1m * minutes
        expect read("{clocks.format(pattern, moment)} woke", clocks)[0].moment == moment
      }
    }
  }
}

expect moments("zone Australia/Sydney\n2026-04-05 02:30 +1100 fed her")
  == [utc("2026-04-04T15:30:00Z")]

test "an unusual offset is obeyed if it's the zone's own" {
  line = "1974-01-15 03:10 -03:45 woke"
  expect moments("zone America/Guyana\n{line}") == [utc("1974-01-15T06:55:00Z")]
  expect problem_with(line) == :unusual_offset("-03:45")
}

// Returns the offsets that a message advises. One that it objects to is in quotes, so isn't found.
fn advised_offsets(message: Str) -> List<Str> {
  message.words()
    .map(word => word.trim_chars(ascii_set(",.")))
    .filter(word => { word.trim_prefix("UTC").get(0) is some('+' | '-') })
}

// Puts an event in quotes if the message gives it as an example of one that needs them.
fn as_advised(deed: Str, message: Str) -> Text {
  if message.contains("\"{deed}\"") { "\"{deed}\"" } else { deed }
}

// Returns the times that a message says to write in place of the line's own.
fn advised_times(message: Str) -> List<Str> {
  times = message.cut_text("Write the time as ").1 else return []
  times.cut(',').0.split_text(" or ").list()
}

test "a time that its event puts in doubt can be mended to either half of the day" {
  (time, morning) = each(
    ("11:30", "10:30"),
    ("11:30Z", "11:30"),
    ("11:30 GMT", "11:30"),
    ("11:30+10", "01:30"),
    ("11:30+1000", "01:30"),
    ("11:30 UTC-05:00", "16:30"),
    ("12:45 -0000", "00:45"),
  )

  first = utc("2026-07-03T{morning}:00Z")
  for gap in [" ", ",", ": ", " - ", " (", "|…"] + if time == "11:30" { ["-", "("] } else { [] } {
    message = problem_with("2026-07-03 {time}{gap}last night")?.message() else ""
    mended = advised_times(message).map(better => "2026-07-03 {better} {gap}last night\n")
    expect moments(mended.join("")) == [first, first + 12h]
  }
}

test "an afternoon isn't said to be in the hour that the clocks repeat or skip" {
  date = each("2026-03-29", "2026-10-25")
  message = problem_with("{date} 1:30 this afternoon")?.message() else ""
  expect advised_times(message) == ["1:30 am", "1:30 pm"]
}

test "a line that's mended in any way that its message advises is accepted" {
  time = "2026-07-03{each(" 22:00", " 10:00 pm", " 22:00:00", "T22:00", " 10:00")}"
  deed = each("fed her", "am so tired", "night shift", "fed her tonight")
  var marks: List<Text> = ["EST", "[MST]", "Etc/GMT+5", "Z", "UTC - 5", "to 11 pm", "15:00 min"]
  for sign in ["-", "+", "–", "UTC-"] {
    for end in ["00:00", "03:40", "05:00", "6:00", "06", "0600", "1000", "12:00", "17:00"] {
      marks.push("{sign}{end}")
    }
  }

  for mark in marks {
    for gap in ["", " ", ", ", " - "] {
      message = (problem_with("{time}{gap}{mark} {deed}") else continue).message()
      event = as_advised(deed, message)
      needs_half = time.ends_with(" 10:00") and deed.contains("night")
      start = if needs_half and message.contains("need am or pm") { "{time} pm" } else { time }
      var mended = advised_times(message).map(better => "2026-07-03 {better} {event}")
      if mended.is_empty() {
        mended = advised_offsets(message).map(offset => "{start} {offset} {event}")
      }

      if message.contains("one time") { mended.push("{start} {event}") }
      if message.contains("quotes") { mended.push("{time} \"{mark} {deed}\"") }
      if message.cut_text("'zone").1 is some(rest) {
        mended.push("zone{rest.cut('\'').0}\n{start} {event}")
      }

      for line in mended {
        expect (message, line, problem_with(line)) == (message, line, none)
      }
    }
  }
}

test "each time that ever came twice can be told apart as its message advises" {
  deed = each("fed her", "am so tired")
  for name in tzdata.names() {
    clocks = clocks_of(name)
    for change in changes_since(1800, clocks) {
      wall = clocks.format("%F %I:%M:%S %p", change)
      :ambiguous(first, second) = clocks.to_moment(clocks.to_local(change)) else continue
      message = read("{wall}, {deed}", clocks)[0].deed catch bad { bad.problem.message() }

      // It advises either an offset to add, or a whole time to write.
      times = advised_offsets(message).map(offset => "{wall} {offset}")
        + message.words().filter(word => word.ends_with("Z")).map(word => "{word}")
      log = times.map(time => "{time}, {as_advised(deed, message)}\n").join("")
      expect read(log, clocks).map(event => event.moment) == [first, second]
    }
  }
}

test "a damaged line is refused" {
  expect problem_with("2026-02-30 03:10 fed her") == :bad_time
  expect problem_with("2026-02-03 25:10 fed her") == :bad_time
  expect problem_with("2026-02-03 fed her") == :bad_time
  expect problem_with("03:10 fed her") == :bad_time
  expect problem_with("2026-02-03 03:10") == :no_deed
  expect problem_with("zone Narnia") == :unknown_zone("Narnia")
  expect read([0xff], none) fails BadLine { number: 1, problem: :not_utf8 }
}

type RecentSecond = Second where it >= 100_000_000  // Since then, offsets are in whole minutes.

test "what a clock showed is read as that moment, or refused" (second: RecentSecond) {
  name = each("America/St_Johns", "Australia/Lord_Howe", "Asia/Kathmandu", "Pacific/Kiritimati")
  moment = Moment.from_seconds(second)
  shown = zones.named(name).format("%F %T", moment)
  events = read("zone {name}\n{shown} woke", none) catch BadLine {
    problem: :repeated_time(_, _),
    ..,
  } {
    read("{zones.named(name).format("%F %T %:z", moment)} woke", none)
  }

  expect events.map(event => event.moment) == [moment]
  expect events[0].clock.format("%F %T", moment) == shown
}

test "every quarter hour around a clock change is read as its one moment, or refused" {
  (name, change) = each(
    ("Europe/London", "2026-03-29T01:00:00Z"),
    ("Europe/London", "2026-10-25T01:00:00Z"),
    ("America/St_Johns", "2026-11-01T04:30:00Z"),
    ("Australia/Lord_Howe", "2026-04-04T15:00:00Z"),
    ("Australia/Lord_Howe", "2026-10-03T15:30:00Z"),
    ("Pacific/Apia", "2011-12-30T10:00:00Z"),
  )

  clocks = zones.named(name)
  quarters = List.filled_by(400, n => utc(change) + 15m * (n - 200))
  shown = quarters.map(moment => clocks.format("%F %R", moment))
  var refused = 0
  for quarter in quarters[80..320] {
    wall = zone.format("%F %R", quarter)
    times_shown = shown.count(text => text == wall)
    events = read("{wall} woke", clocks) catch bad {
      expect if times_shown == 0 {
        bad.problem is :skipped_time
      } else {
        times_shown == 2 and bad.problem is :repeated_time(_, _)
      }

      refused += 1
      continue
    }

    expect times_shown == 1 and clocks.format("%F %R", events[0].moment) == wall
    expect events[0].clock.format("%F %R", events[0].moment) == wall
  }

  expect refused >= 2
}

test "a changed byte never causes a panic" (position: u8, byte: u8) {
  var log = copy "zone Asia/Tokyo\n2026-07-03 9:10 am -0500 é\n2026-07-03T09:10:00.5, x".bytes
  log[Int(position) % log.size] = byte
  _ = read(log, none) catch _ { return }
}
