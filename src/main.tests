// Runs the real main on a simulated machine. The tests in command/ share these helpers.
import unicode
import server/scenarios { CommandResult, read_file, run_command, write_file }
import ./fixtures { bottles, fortnight }
import ./inspector
import ./logbook { Day, Jotting }
import ./model
import ./proofreader { read_poster, words_of }

pub const bottle: Str = "2026-03-20 00:00 warmed a bottle\n"
const old_poster: Str = "<svg>old</svg>"
pub const would_overwrite: Str = "--out would overwrite the log, or a file that isn't a poster"

pub fn with_tool(scene: fn()) {
  scenarios.run(main, autostart: false, files: [("log", bottle), ("old.svg", old_poster)], scene)
}

// Runs a command that should succeed in silence, and returns its poster. That has to be the same
// whether it's saved or printed.
pub fn poster_of(arguments: Str, log: Str = "") -> Text {
  expect run_command("{arguments} -o poster.svg", input: log) == CommandResult {}
  saved = read_file("poster.svg") else panic("the poster should be saved")
  expect run_command(arguments, input: log) == CommandResult { stdout: saved }
  saved
}

// Runs a command that should be refused with this exit code, and returns its message. It must print
// no poster, and leave the log and the old poster as they were.
pub fn refusal(exit_code: u8, arguments: Str, log: Str = "") -> Text {
  files = [read_file("log"), read_file("old.svg")]
  refused = run_command(arguments, input: log)
  message = refused.stderr.trim_prefix("audience: ").trim_suffix("\n")
  expect refused == CommandResult { exit_code, stderr: "audience: {message}\n" }
  expect [read_file("log"), read_file("old.svg")] == files
  message
}

test "the poster is printed or saved, from a file or from standard input" with scenarios {
  with_tool(() => {
    printed = run_command("log --zone Europe/London")
    expect printed.exit_code == 0 and printed.stderr == ""
    expect printed.stdout.contains("Warmed a Bottle, Before the Waking Millions of Dhaka.")
    expect run_command("-o new.svg", input: "zone Europe/London\n{bottle}") == CommandResult {}
    expect read_file("new.svg") == printed.stdout
  })
}

test "a bad log is refused, and leaves an earlier poster alone" with scenarios {
  with_tool(() => {
    expect refusal(1, "-z UTC -o old.svg", "{bottle}2026-03-20 04:00\n")
      == "line 2: there's a time here, but no event"
    expect refusal(1, "-o old.svg", "# nothing\n")
      == "the log has no events, so there's nothing to bill"
  })
}

test "a bad command is refused, and leaves the log alone" with scenarios {
  with_tool(() => {
    expect refusal(2, "log -z UTC -o ./log") == would_overwrite
    expect refusal(2, "-z UTC -o log", bottle) == would_overwrite
    expect refusal(2, "missing") == "\"missing\": no such file or folder"
    expect refusal(2, "log -z Narnia")
      == "there's no time zone called 'Narnia'. Use a name such as Europe/London"
    expect refusal(3, "log -z UTC -o missing/new.svg").starts_with("couldn't write the poster")
  })
}

test "the first week of the fortnight fills one sheet" with scenarios {
  with_tool(() => {
    write_file("log", fortnight)
    words = words_of(poster_of("log --from 2026-11-01 --to 2026-11-08 --paper A4 --starring Mum"))
    expect words.contains(
      "MUM 8 performances, 2 November 2026 to 8 November 2026 WARMED A BOTTLE Before the Waking Millions of DHAKA"
    )
    expect words.contains("2 November 2026, and 1 encore") and words.count("encore") == 1
    expect words.contains("Paced the Landing, Before the Open") and words.count("A house of") == 6
    expect words.contains("YOU PLAYED TO AN ESTIMATED 3 BILLION")
  })
}

test "an event's day is the one that's written, whatever its zone" with scenarios {
  log = "zone Pacific/Auckland\n2026-11-03 01:00 packed\nzone America/Los_Angeles\n2026-11-02 20:00 unpacked\n"
  with_tool(() => {
    words = words_of(poster_of("--from 2026-11-02 --to 2026-11-02 --starring Dad", log))
    expect words.contains(
      "DAD One performance only, 2 November 2026 UNPACKED Before the Waking Millions of CAIRO"
    )
    expect words.count("A house of") == 1 and not words.contains("Before the Open")
  })
}

test "an event's day doesn't depend on its place in the log, and 24:00 ends its day"
    with scenarios {
  log = "zone America/New_York\n2026-11-04 03:00 made tea\n2026-11-02 23:59 fed her\n2026-11-02 24:00 yawned\n2026-11-03 00:00 sang\n"
  with_tool(() => {
    later = unicode.upper(words_of(poster_of("--from 2026-11-03", log)))
    expect later.contains("PRESENTS SANG BEFORE THE WAKING MILLIONS OF KANO")
    expect later.contains("MADE TEA, BEFORE THE OPEN")
    expect not later.contains("FED HER") and not later.contains("YAWNED")

    earlier = unicode.upper(words_of(poster_of("--to 2026-11-02", log)))
    expect earlier.contains("FED HER") and earlier.contains("YAWNED")
    expect not earlier.contains("SANG") and not earlier.contains("MADE TEA")
  })
}

test "a city that was reached on another day stays dark, but isn't regretted" with scenarios {
  toast = "2026-03-21 11:00 made toast\n"
  size = each("", "--paper A4")
  with_tool(() => {
    cut_by_hand = words_of(poster_of("-z UTC {size}", toast))
    expect cut_by_hand.contains("Dhaka, missed") and cut_by_hand.contains("regrets Dhaka,")
    expect words_of(poster_of("-z UTC {size} --from 2026-03-21", "{bottle}{toast}"))
      == cut_by_hand
        .replace("Dhaka", "Shanghai")
        .replace("Never woke for one of your acts", "Woke for no act on these days")
  })
}

test "the key doesn't say that seats never woke, if the days leave out an event" with scenarios {
  log = "zone Europe/London\n2026-11-06 00:10 warmed a bottle\n2026-11-20 03:10 sang\n"
  with_tool(() => {
    words = words_of(poster_of("--from 2026-11-20 --paper A4", log))
    expect words.contains("Woke for no act on these days") and not words.contains("Never woke")
    expect words.contains("regrets Shanghai,")
  })
}

test "days with no events are refused with the log's earliest and latest dates" with scenarios {
  (days, log, dates) = each(
    ("--to 2026-11-01", fortnight, "2026-11-02 to 2026-11-15"),
    ("--from 2026-11-16 --paper A4 --sheet 2", fortnight, "2026-11-02 to 2026-11-15"),
    ("--from 2026-11-09 --to 2026-11-10", fortnight, "2026-11-02 to 2026-11-15"),
    (
      "--from 2028-02-29",
      "2026-02-01 00:00Z a\n2027-01-09 24:00Z a\n0999-12-31 00:00Z a\n2026-02-01 00:00Z a\n",
      "0999-12-31 to 2027-01-09",
    ),
  )

  with_tool(() => {
    expect refusal(1, "{days} -o old.svg", log)
      == "the log has no events on those days. It runs from {dates}"
  })
}

test "a bad line or an empty log is refused as it is without any days" with scenarios {
  (log, message) = each(
    ("zone Europe/London\n2026-07-03 03:10 fed her\n2026-10-25 01:30 sang\n", "line 3: "),
    ("# nothing\n", "nothing to bill"),
  )

  with_tool(() => {
    found = refusal(1, "--to {each("2026-07-03", "2026-07-02")}", log)
    expect found.contains(message) and found == refusal(1, "", log)
  })
}

test "a date that's misspelled or doesn't exist is refused by its option's name" with scenarios {
  option = each("--from", "--to")
  date =
    each("2026-09-31", "2027-02-29", "2026-3-20", "20260320", "2026-03-20T00:00", " 2026-03-20", "")
  with_tool(() => {
    expect refusal(2, "log -z UTC -o old.svg {option} '{date}'")
      == "{option} must be a date, such as 2026-01-02 (see --help)"
  })
}

test "a --from that's later than --to is refused" with scenarios {
  log = "zone Europe/London\n2026-07-03 03:10 fed her\n"
  with_tool(() => {
    expect refusal(2, "--from 2026-07-04 --to 2026-07-03 -o old.svg", log)
      == "--from is later than --to"
  })
}

fn choosing(from: Day?, to: Day?) -> Text {
  [from.map(day => "--from {day.written()}"), to.map(day => "--to {day.written()}")]
    .filter_map(option => option)
    .join(" ")
}

// Sets the finished poster beside the log that it was made from.
fn expect_faithful_poster(whole_log: [Jotting], from: Day? = none, to: Day? = none) {
  log = model.on_days(whole_log, from, to)
  printed = run_command(choosing(from, to), input: logbook.log_of(whole_log))
  expect printed.exit_code == 0
  inspector.expect_faithful(read_poster(printed.stdout), log, whole_log)
}

test "the poster says what its log does" (first: Jotting, rest: List<Jotting>) with scenarios {
  set_time_limit(120s)
  with_tool(() => expect_faithful_poster([first] + rest))
}

test "a poster with any number of ranks says what its log does" with scenarios {
  with_tool(() => expect_faithful_poster(logbook.scattered(each(1, 2, 3, 5, 12, 60))))
}

// An event every half hour, from midnight on.
fn vigil(events: Size) -> List<Jotting> {
  List.filled_by(events, n => {
    Jotting { town: :london, month: 2, minute: 30 * n, deed: :paced, notation: :by_zone }
  })
}

test "the poster of a full, nearly full or empty house says what its log does" with scenarios {
  full = vigil(48)
  (log, words) = each(
    (full, "YOU REACHED THEM ALL"),
    (full.filter(jotting => not 1020 <= jotting.minute <= 1140), "YOU PLAYED TO ALL BUT"),
    (List.filled(3, full[31]), "YOU PLAYED TO AN ESTIMATED NOBODY"),
  )

  expect model.foot(log, log).contains(words)
  with_tool(() => expect_faithful_poster(log))
}

test "a poster of some days says what they do, if there can be one" (
  first: Jotting,
  rest: List<Jotting>,
  from: Day?,
  to: Day?,
) with scenarios {
  set_time_limit(120s)
  log = [first] + rest
  dates = log.map(jotting => jotting.date()).sorted()
  with_tool(() => {
    if not model.on_days(log, from, to).is_empty() { return expect_faithful_poster(log, from, to) }

    (days, text) = (choosing(from, to), logbook.log_of(log))
    if (from, to) is (some(start), some(end)) and start.written() > end.written() {
      expect refusal(2, days, text) == "--from is later than --to"
    } else {
      expect refusal(1, days, text)
        == "the log has no events on those days. It runs from {dates[0]} to {dates[dates.size - 1]}"
    }
  })
}

test "one day's poster is true when other days reached many cities or all" with scenarios {
  day = Day { month: 5, number: 15 }
  (log, words) = each(
    (vigil(48)[40..] + logbook.scattered(60), "The Management regrets"),
    (vigil(48) + logbook.scattered(12), "no regrets"),
  )

  billed = model.on_days(log, day, day)
  expect model.foot(billed, log).contains(words) and model.regret(billed) != model.regret(log)
  with_tool(() => expect_faithful_poster(log, day, day))
}

test "days that take in the whole log change nothing" (first: Jotting, rest: List<Jotting>)
    with scenarios {
  set_time_limit(120s)
  log = logbook.log_of([first] + rest)
  dates = ([first] + rest).map(jotting => jotting.date()).sorted()
  options = if first.deed == :fed { "--paper A4 --starring Mum" } else { "" }
  with_tool(() => {
    whole = run_command(options, input: log)
    expect whole.exit_code == 0
    for days in [
      "--from {dates[0]} --to {dates[dates.size - 1]}",
      "--from 0000-01-01",
      "--to 9999-12-31",
    ] {
      expect run_command("{options} {days}", input: log) == whole
    }
  })
}

test "the sheets of some days bill each of their events once, and no other" with scenarios {
  lines = bottles(400).lines().map(line => "{line}\n")
  chosen = lines.filter(line => "2026-11-09" <= line[..10] <= "2026-11-29")
  with_tool(() => {
    var words = "", number = 1
    loop {
      sheet = run_command(
        "--from 2026-11-09 --to 2026-11-29 --paper A4 --sheet {number}",
        input: lines.join(""),
      )
      expect sheet.exit_code == 0
      words.add("{unicode.upper(words_of(sheet.stdout))} ")
      if sheet.stderr.contains("sheet {number} of {number}.") { break }
      number += 1
    }

    for index, line in lines {
      times = words.count("NUMBER {index + 1} BEFORE") + words.count("NUMBER {index + 1}, BEFORE")
      expect times == if chosen.has(line) { 1 } else { 0 }
    }

    expect number > 1 and 100 < chosen.size < 300
  })
}
