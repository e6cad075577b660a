// Runs the real main on a simulated machine. The tests in command/ share these helpers.
import unicode
import server/scenarios { CommandResult, read_file, run_command, write_file }
import ./fixtures { bottles, fortnight }
import ./inspector
import ./logbook { Day, Jotting }
import ./model
import ./proofreader { read_poster, words_of }

pub const bottle: Str = "2026-03-20 00:00 warmed a bottle\n"
const old_poster: Str = "<svg>old</svg>"
pub const would_overwrite: Str = "--out would overwrite the log, or a file that isn't a poster"

pub fn with_tool(scene: fn()) {
  scenarios.run(main, autostart: false, files: [("log", bottle), ("old.svg", old_poster)], scene)
}

// Runs a command that should succeed in silence, and returns its poster. That has to be the same
// whether it's saved or printed.
pub fn poster_of(arguments: Str, log: Str = "") -> Text {
  expect run_command("{arguments} -o poster.svg", input: log) == CommandResult {}
  saved = read_file("poster.svg") else panic("the poster should be saved")
  expect run_command(arguments, input: log) == CommandResult { stdout: saved }
  saved
}

// Runs a command that should be refused with this exit code, and returns its message. It must print
// no poster, and leave the log and the old poster as they were.
pub fn refusal(exit_code: u8, arguments: Str, log: Str = "") -> Text {
  files = [read_file("log"), read_file("old.svg")]
  refused = run_command(arguments, input: log)
  message = refused.stderr.trim_prefix("audience: ").trim_suffix("\n")
  expect refused == CommandResult { exit_code, stderr: "audience: {message}\n" }
  expect [read_file("log"), read_file("old.svg")] == files
  message
}

test "the poster is printed or saved, from a file or from standard input" with scenarios {
  with_tool(() => {
    printed = run_command("log --zone Europe/London")
    expect printed.exit_code == 0 and printed.stderr == ""
    expect printed.stdout.contains("Warmed a Bottle, Before the Waking Millions of Dhaka.")
    expect run_command("-o new.svg", input: "zone Europe/London\n{bottle}") == CommandResult {}
    expect read_file("new.svg") == printed.stdout
  })
}

test "micrograms aren't billed as milligrams" with scenarios {
  with_tool(() => {
    printed = run_command("-z UTC", input: "2026-03-20 00:00 gave her 10 µg").stdout
    expect read_poster(printed).turns[0].deed == "GAVE HER 10 µg"
  })
}

test "events that differ only in their capitals are one turn, and two doses aren't" with scenarios {
  log = """
    zone Europe/London
    2026-11-02 00:30 Fed her
    2026-11-03 00:30 fed her
    2026-11-04 00:30 FED HER
    2026-11-05 03:10 gave 5 µg
    2026-11-06 03:10 gave 5 mg
    2026-11-15 16:00 sat down
    """
  with_tool(() => {
    turns = read_poster(poster_of("", log)).turns
    expect turns.map(turn => (turn.deed, turn.encores))
      == [("FED HER", 2), ("GAVE 5 µg", 0), ("GAVE 5 MG", 0)]
    expect turns[0].venue == "PATNA"
  })
}

test "a bad log is refused, and leaves an earlier poster alone" with scenarios {
  with_tool(() => {
    expect refusal(1, "-z UTC -o old.svg", "{bottle}2026-03-20 04:00\n")
      == "line 2: there's a time here, but no event"
    expect refusal(1, "-o old.svg", "# nothing\n")
      == "the log has no events, so there's nothing to bill"
  })
}

test "a bad command is refused, and leaves the log alone" with scenarios {
  with_tool(() => {
    expect refusal(2, "log -z UTC -o ./log") == would_overwrite
    expect refusal(2, "-z UTC -o log", bottle) == would_overwrite
    expect refusal(2, "missing") == "\"missing\": no such file or folder"
    expect refusal(2, "log -z Narnia")
      == "there's no time zone called 'Narnia'. Use a name such as Europe/London"
    expect refusal(3, "log -z UTC -o missing/new.svg").starts_with("couldn't write the poster")
  })
}

test "the star and the run come between the masthead and the headliner" with scenarios {
  (name, shown) =
    each(("  Mum ", "MUM"), ("Mum & <Dad>", "MUM & <DAD>"), ("--zoë", "--ZOË"), ("5 µg", "5 µg"))
  with_tool(() => {
    words = words_of(poster_of("--starring '{name}'", "2026-07-03 03:10Z fed her"))
    expect words.contains(
      "PROUDLY PRESENTS {shown} One performance only, 3 July 2026 FED HER Before"
    )
  })
}

test "the run counts every event, and has the dates that were written" with scenarios {
  (log, words) = each(
    (
      "zone Pacific/Auckland\n2026-11-03 01:00 packed\nzone America/Los_Angeles\n2026-11-02 20:00 unpacked\n",
      "2 performances, 2 November 2026 to 3 November 2026 ",
    ),
    (
      "2026-02-01 00:00Z a\n2027-01-09 00:00Z a\n2025-12-31 00:00Z a\n2026-02-01 00:00Z a\n",
      "4 performances, 31 December 2025 to 9 January 2027 A ",
    ),
    ("2026-07-03 00:00+14:00 a\n2026-07-03 23:59Z a\n", "2 performances, 3 July 2026 A "),
    ("2026-07-03 24:00Z a\n2026-07-03 23:59:60Z a\n", "2 performances, 3 July 2026 A "),
  )

  with_tool(() => {
    expect words_of(poster_of("--starring Mum", log)).contains("PROUDLY PRESENTS MUM {words}")
  })
}

test "Hebrew reads from right to left, and the English beside it doesn't" with scenarios {
  (name, gave, drank) = ("אמא!", "נתתי Calpol לתינוקת!", "שתיתי Nescafe קר!")
  log = "zone Europe/London\n2026-11-02 00:30 {gave}\n2026-11-02 16:00 {drank}\n"
  with_tool(() => {
    lines = proofreader.lines_in(run_command("--paper A4 --starring '{name}'", input: log).stdout)
    expect lines.filter(line => line.is_right_to_left).map(line => line.words).join(" ")
      == "{name} {unicode.upper(gave)} {drank}"
    expect lines.any(line => line.words == ", Before the Open North Pacific")
  })
}

test "a name or a headline with two accents on a letter is set in the plain face" with scenarios {
  log = "zone Europe/London\n2026-11-02 00:30 nấu cháo\n"
  with_tool(() => {
    printed = run_command("--paper A4 --starring 'Nguyễn Tiến'", input: log).stdout
    expect printed.contains(">NGUYỄN TIẾN</text>") and printed.contains(">NẤU CHÁO</text>")
  })
}

test "a star's name that's blank or too long is refused" with scenarios {
  name = each("", "   ", "x".repeat(61))
  with_tool(() => {
    expect refusal(2, "log -z UTC -o old.svg --starring '{name}'")
      == "--starring needs a name of 1 to 60 characters"
  })
}

test "a size of paper may be written in either case" with scenarios {
  (name, size) = each(
    ("a3", `width="297mm" height="420mm"`),
    ("Letter", `width="8.5in" height="11in"`),
    ("18X24", `width="18in" height="24in"`),
  )

  with_tool(() => {
    printed = run_command("log -z UTC --paper {name}")
    expect printed.exit_code == 0 and printed.stderr == "" and printed.stdout.contains(size)
    expect run_command("log -z UTC --paper {name} -o old.svg") == CommandResult {}
    expect read_file("old.svg") == printed.stdout
    expect refusal(2, "log -z UTC --paper {name} -o log") == would_overwrite
  })
}

test "an unknown size of paper is refused with the list of sizes" with scenarios {
  name = each("A5", "''", "24x18", "inches_18x24")
  with_tool(() => {
    expect refusal(2, "log -z UTC --paper {name}")
      == "--paper takes one of A4, A3, A2, A1, letter, tabloid, 18x24, 24x36"
  })
}

test "each of several sheets says which it is" with scenarios {
  with_tool(() => {
    write_file("log", bottles(400))
    first = run_command("log --paper Letter")
    count = first.stderr.cut_text("sheet 1 of ").1?.cut('.').0 else panic("it should be counted")
    note = "of {count}. Use --sheet for the others\n"
    expect first.exit_code == 0 and first.stderr == "audience: this is sheet 1 {note}"
    expect run_command("log --paper Letter --sheet 1") == first
    billed = words_of(first.stdout).count("A house of")
    expect first.stdout.contains(">And {399 - billed} more performances on the following sheets<")

    expect run_command("log --paper Letter --sheet 2 -o second.svg")
      == CommandResult { stderr: "audience: this is sheet 2 {note}" }
    second = words_of(read_file("second.svg") else panic("it should be saved"))
    next = read_poster(run_command("log").stdout).turns[billed]
    expect second.starts_with("YOUR AUDIENCE WAS WAKING Sheet 2 of {count} {next.deed} Before")
    expect refusal(2, "log --paper Letter --sheet 400")
      == "--sheet is past the end, as this bill takes {count} sheets"
  })
}

test "a sheet that there can't be is refused, and nothing is written" with scenarios {
  (arguments, message) = each(
    ("--sheet 1", "--sheet needs --paper"),
    (
      "--paper a3 --sheet {each("2", "9".repeat(30))}",
      "--sheet is past the end, as this bill takes 1 sheet",
    ),
    (
      "--paper a3 --sheet {each("0", "-1", "1.5", "two", "''")}",
      "--sheet takes a whole number from 1",
    ),
  )

  with_tool(() => {
    expect refusal(2, "log -z UTC -o old.svg {arguments}") == message
  })
}

test "an event that no sheet can hold is refused by its first words" with scenarios {
  (words, start) = each(("www ", "www ".repeat(10).trim()), ("夜", "夜".repeat(40)))
  with_tool(() => {
    log = "2026-07-03 03:10Z fed her\n2026-07-04 03:10Z {words.repeat(10_000)}\n"
    expect refusal(1, "--paper A4 -o old.svg", log)
      == "the event that begins '{start}' is too long for a sheet. Shorten it to 200 characters, or leave out --paper"
  })
}

test "the first week of the fortnight fills one sheet" with scenarios {
  with_tool(() => {
    write_file("log", fortnight)
    words = words_of(poster_of("log --from 2026-11-01 --to 2026-11-08 --paper A4 --starring Mum"))
    expect words.contains(
      "MUM 8 performances, 2 November 2026 to 8 November 2026 WARMED A BOTTLE Before the Waking Millions of DHAKA"
    )
    expect words.contains("2 November 2026, and 1 encore") and words.count("encore") == 1
    expect words.contains("Paced the Landing, Before the Open") and words.count("A house of") == 6
    expect words.contains("YOU PLAYED TO AN ESTIMATED 3 BILLION")
  })
}

test "a lone event that nobody woke for headlines a sheet of dark seats" with scenarios {
  with_tool(() => {
    saved = poster_of("--paper A4", "zone Europe/London\n2026-11-15 16:00 sat down\n")
    words = words_of(saved)
    expect words.contains("PRESENTS SAT DOWN Before the Open Waves of the NORTH PACIFIC")
    expect words.count("Before the") == 1 and words.contains("regrets Dhaka,")
    expect saved.contains("href='#dark'") and not saved.contains("href='#lit'")
  })
}

test "an event's day is the one that's written, whatever its zone" with scenarios {
  log = "zone Pacific/Auckland\n2026-11-03 01:00 packed\nzone America/Los_Angeles\n2026-11-02 20:00 unpacked\n"
  with_tool(() => {
    words = words_of(poster_of("--from 2026-11-02 --to 2026-11-02 --starring Dad", log))
    expect words.contains(
      "DAD One performance only, 2 November 2026 UNPACKED Before the Waking Millions of CAIRO"
    )
    expect words.count("A house of") == 1 and not words.contains("Before the Open")
  })
}

test "an event's day doesn't depend on its place in the log, and 24:00 ends its day"
    with scenarios {
  log = "zone America/New_York\n2026-11-04 03:00 made tea\n2026-11-02 23:59 fed her\n2026-11-02 24:00 yawned\n2026-11-03 00:00 sang\n"
  with_tool(() => {
    later = unicode.upper(words_of(poster_of("--from 2026-11-03", log)))
    expect later.contains("PRESENTS SANG BEFORE THE WAKING MILLIONS OF KANO")
    expect later.contains("MADE TEA, BEFORE THE OPEN")
    expect not later.contains("FED HER") and not later.contains("YAWNED")

    earlier = unicode.upper(words_of(poster_of("--to 2026-11-02", log)))
    expect earlier.contains("FED HER") and earlier.contains("YAWNED")
    expect not earlier.contains("SANG") and not earlier.contains("MADE TEA")
  })
}

test "a city that was reached on another day stays dark, but isn't regretted" with scenarios {
  toast = "2026-03-21 11:00 made toast\n"
  size = each("", "--paper A4")
  with_tool(() => {
    cut_by_hand = words_of(poster_of("-z UTC {size}", toast))
    expect cut_by_hand.contains("Dhaka, missed") and cut_by_hand.contains("regrets Dhaka,")
    expect words_of(poster_of("-z UTC {size} --from 2026-03-21", "{bottle}{toast}"))
      == cut_by_hand
        .replace("Dhaka", "Shanghai")
        .replace("Never woke for one of your acts", "Woke for no act on these days")
  })
}

test "the key doesn't say that seats never woke, if the days leave out an event" with scenarios {
  log = "zone Europe/London\n2026-11-06 00:10 warmed a bottle\n2026-11-20 03:10 sang\n"
  with_tool(() => {
    words = words_of(poster_of("--from 2026-11-20 --paper A4", log))
    expect words.contains("Woke for no act on these days") and not words.contains("Never woke")
    expect words.contains("regrets Shanghai,")
  })
}

test "days with no events are refused with the log's earliest and latest dates" with scenarios {
  (days, log, dates) = each(
    ("--to 2026-11-01", fortnight, "2026-11-02 to 2026-11-15"),
    ("--from 2026-11-16 --paper A4 --sheet 2", fortnight, "2026-11-02 to 2026-11-15"),
    ("--from 2026-11-09 --to 2026-11-10", fortnight, "2026-11-02 to 2026-11-15"),
    (
      "--from 2028-02-29",
      "2026-02-01 00:00Z a\n2027-01-09 24:00Z a\n0999-12-31 00:00Z a\n2026-02-01 00:00Z a\n",
      "0999-12-31 to 2027-01-09",
    ),
  )

  with_tool(() => {
    expect refusal(1, "{days} -o old.svg", log)
      == "the log has no events on those days. It runs from {dates}"
  })
}

test "a bad line or an empty log is refused as it is without any days" with scenarios {
  (log, message) = each(
    ("zone Europe/London\n2026-07-03 03:10 fed her\n2026-10-25 01:30 sang\n", "line 3: "),
    ("# nothing\n", "nothing to bill"),
  )

  with_tool(() => {
    found = refusal(1, "--to {each("2026-07-03", "2026-07-02")}", log)
    expect found.contains(message) and found == refusal(1, "", log)
  })
}

test "a date that's misspelled or doesn't exist is refused by its option's name" with scenarios {
  option = each("--from", "--to")
  date =
    each("2026-09-31", "2027-02-29", "2026-3-20", "20260320", "2026-03-20T00:00", " 2026-03-20", "")
  with_tool(() => {
    expect refusal(2, "log -z UTC -o old.svg {option} '{date}'")
      == "{option} must be a date, such as 2026-01-02 (see --help)"
  })
}

test "a --from that's later than --to is refused" with scenarios {
  log = "zone Europe/London\n2026-07-03 03:10 fed her\n"
  with_tool(() => {
    expect refusal(2, "--from 2026-07-04 --to 2026-07-03 -o old.svg", log)
      == "--from is later than --to"
  })
}

fn choosing(from: Day?, to: Day?) -> Text {
  [from.map(day => "--from {day.written()}"), to.map(day => "--to {day.written()}")]
    .filter_map(option => option)
    .join(" ")
}

// Sets the finished poster beside the log that it was made from.
fn expect_faithful_poster(whole_log: [Jotting], from: Day? = none, to: Day? = none) {
  log = model.on_days(whole_log, from, to)
  printed = run_command(choosing(from, to), input: logbook.log_of(whole_log))
  expect printed.exit_code == 0
  inspector.expect_faithful(read_poster(printed.stdout), log, whole_log)
}

test "the poster says what its log does" (first: Jotting, rest: List<Jotting>) with scenarios {
  set_time_limit(120s)
  with_tool(() => expect_faithful_poster([first] + rest))
}

test "a poster with any number of ranks says what its log does" with scenarios {
  with_tool(() => expect_faithful_poster(logbook.scattered(each(1, 2, 3, 5, 12, 60))))
}

// An event every half hour, from midnight on.
fn vigil(events: Size) -> List<Jotting> {
  List.filled_by(events, n => {
    Jotting { town: :london, month: 2, minute: 30 * n, deed: :paced, notation: :by_zone }
  })
}

test "the poster of a full, nearly full or empty house says what its log does" with scenarios {
  full = vigil(48)
  (log, words) = each(
    (full, "YOU REACHED THEM ALL"),
    (full.filter(jotting => not 1020 <= jotting.minute <= 1140), "YOU PLAYED TO ALL BUT"),
    (List.filled(3, full[31]), "YOU PLAYED TO AN ESTIMATED NOBODY"),
  )

  expect model.foot(log, log).contains(words)
  with_tool(() => expect_faithful_poster(log))
}

test "a poster of some days says what they do, if there can be one" (
  first: Jotting,
  rest: List<Jotting>,
  from: Day?,
  to: Day?,
) with scenarios {
  set_time_limit(120s)
  log = [first] + rest
  dates = log.map(jotting => jotting.date()).sorted()
  with_tool(() => {
    if not model.on_days(log, from, to).is_empty() { return expect_faithful_poster(log, from, to) }

    (days, text) = (choosing(from, to), logbook.log_of(log))
    if (from, to) is (some(start), some(end)) and start.written() > end.written() {
      expect refusal(2, days, text) == "--from is later than --to"
    } else {
      expect refusal(1, days, text)
        == "the log has no events on those days. It runs from {dates[0]} to {dates[dates.size - 1]}"
    }
  })
}

test "one day's poster is true when other days reached many cities or all" with scenarios {
  day = Day { month: 5, number: 15 }
  (log, words) = each(
    (vigil(48)[40..] + logbook.scattered(60), "The Management regrets"),
    (vigil(48) + logbook.scattered(12), "no regrets"),
  )

  billed = model.on_days(log, day, day)
  expect model.foot(billed, log).contains(words) and model.regret(billed) != model.regret(log)
  with_tool(() => expect_faithful_poster(log, day, day))
}

test "days that take in the whole log change nothing" (first: Jotting, rest: List<Jotting>)
    with scenarios {
  set_time_limit(120s)
  log = logbook.log_of([first] + rest)
  dates = ([first] + rest).map(jotting => jotting.date()).sorted()
  options = if first.deed == :fed { "--paper A4 --starring Mum" } else { "" }
  with_tool(() => {
    whole = run_command(options, input: log)
    expect whole.exit_code == 0
    for days in [
      "--from {dates[0]} --to {dates[dates.size - 1]}",
      "--from 0000-01-01",
      "--to 9999-12-31",
    ] {
      expect run_command("{options} {days}", input: log) == whole
    }
  })
}

test "the sheets of some days bill each of their events once, and no other" with scenarios {
  lines = bottles(400).lines().map(line => "{line}\n")
  chosen = lines.filter(line => "2026-11-09" <= line[..10] <= "2026-11-29")
  with_tool(() => {
    var words = "", number = 1
    loop {
      sheet = run_command(
        "--from 2026-11-09 --to 2026-11-29 --paper A4 --sheet {number}",
        input: lines.join(""),
      )
      expect sheet.exit_code == 0
      words.add("{unicode.upper(words_of(sheet.stdout))} ")
      if sheet.stderr.contains("sheet {number} of {number}.") { break }
      number += 1
    }

    for index, line in lines {
      times = words.count("NUMBER {index + 1} BEFORE") + words.count("NUMBER {index + 1}, BEFORE")
      expect times == if chosen.has(line) { 1 } else { 0 }
    }

    expect number > 1 and 100 < chosen.size < 300
  })
}
