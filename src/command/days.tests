// Which events --from and --to bill, and what they refuse.
import unicode
import server/scenarios { run_command, write_file }
import ../fixtures { bottles, fortnight }
import ../logbook { Jotting }
import ../main { bottle, poster_of, refusal, with_tool }
import ../proofreader { words_of }

test "the first week of the fortnight fills one sheet" with scenarios {
  with_tool(() => {
    write_file("log", fortnight)
    words = words_of(poster_of("log --from 2026-11-01 --to 2026-11-08 --paper A4 --starring Mum"))
    expect words.contains(
      "MUM 8 performances, 2 November 2026 to 8 November 2026 WARMED A BOTTLE Before the Waking Millions of DHAKA"
    )
    expect words.contains("2 November 2026, and 1 encore") and words.count("encore") == 1
    expect words.contains("Paced the Landing, Before the Open") and words.count("A house of") == 6
    expect words.contains("YOU PLAYED TO AN ESTIMATED 3 BILLION")
  })
}

test "an event's day is the one that's written, whatever its zone" with scenarios {
  log = "zone Pacific/Auckland\n2026-11-03 01:00 packed\nzone America/Los_Angeles\n2026-11-02 20:00 unpacked\n"
  with_tool(() => {
    words = words_of(poster_of("--from 2026-11-02 --to 2026-11-02 --starring Dad", log))
    expect words.contains(
      "DAD One performance only, 2 November 2026 UNPACKED Before the Waking Millions of CAIRO"
    )
    expect words.count("A house of") == 1 and not words.contains("Before the Open")
  })
}

test "an event's day doesn't depend on its place in the log, and 24:00 ends its day"
    with scenarios {
  log = "zone America/New_York\n2026-11-04 03:00 made tea\n2026-11-02 23:59 fed her\n2026-11-02 24:00 yawned\n2026-11-03 00:00 sang\n"
  with_tool(() => {
    later = unicode.upper(words_of(poster_of("--from 2026-11-03", log)))
    expect later.contains("PRESENTS SANG BEFORE THE WAKING MILLIONS OF KANO")
    expect later.contains("MADE TEA, BEFORE THE OPEN")
    expect not later.contains("FED HER") and not later.contains("YAWNED")

    earlier = unicode.upper(words_of(poster_of("--to 2026-11-02", log)))
    expect earlier.contains("FED HER") and earlier.contains("YAWNED")
    expect not earlier.contains("SANG") and not earlier.contains("MADE TEA")
  })
}

test "a city that was reached on another day stays dark, but isn't regretted" with scenarios {
  toast = "2026-03-21 11:00 made toast\n"
  size = each("", "--paper A4")
  with_tool(() => {
    cut_by_hand = words_of(poster_of("-z UTC {size}", toast))
    expect cut_by_hand.contains("Dhaka, missed") and cut_by_hand.contains("regrets Dhaka,")
    expect words_of(poster_of("-z UTC {size} --from 2026-03-21", "{bottle}{toast}"))
      == cut_by_hand
        .replace("Dhaka", "Shanghai")
        .replace("Never woke for one of your acts", "Woke for no act on these days")
  })
}

test "the key doesn't say that seats never woke, if the days leave out an event" with scenarios {
  log = "zone Europe/London\n2026-11-06 00:10 warmed a bottle\n2026-11-20 03:10 sang\n"
  with_tool(() => {
    words = words_of(poster_of("--from 2026-11-20 --paper A4", log))
    expect words.contains("Woke for no act on these days") and not words.contains("Never woke")
    expect words.contains("regrets Shanghai,")
  })
}

test "days with no events are refused with the log's earliest and latest dates" with scenarios {
  (days, log, dates) = each(
    ("--to 2026-11-01", fortnight, "2026-11-02 to 2026-11-15"),
    ("--from 2026-11-16 --paper A4 --sheet 2", fortnight, "2026-11-02 to 2026-11-15"),
    ("--from 2026-11-09 --to 2026-11-10", fortnight, "2026-11-02 to 2026-11-15"),
    (
      "--from 2028-02-29",
      "2026-02-01 00:00Z a\n2027-01-09 24:00Z a\n0999-12-31 00:00Z a\n2026-02-01 00:00Z a\n",
      "0999-12-31 to 2027-01-09",
    ),
  )

  with_tool(() => {
    expect refusal(1, "{days} -o old.svg", log)
      == "the log has no events on those days. It runs from {dates}"
  })
}

test "a bad line or an empty log is refused as it is without any days" with scenarios {
  (log, message) = each(
    ("zone Europe/London\n2026-07-03 03:10 fed her\n2026-10-25 01:30 sang\n", "line 3: "),
    ("# nothing\n", "nothing to bill"),
  )

  with_tool(() => {
    found = refusal(1, "--to {each("2026-07-03", "2026-07-02")}", log)
    expect found.contains(message) and found == refusal(1, "", log)
  })
}

test "a date that's misspelled or doesn't exist is refused by its option's name" with scenarios {
  option = each("--from", "--to")
  date =
    each("2026-09-31", "2027-02-29", "2026-3-20", "20260320", "2026-03-20T00:00", " 2026-03-20", "")
  with_tool(() => {
    expect refusal(2, "log -z UTC -o old.svg {option} '{date}'")
      == "{option} must be a date, such as 2026-01-02 (see --help)"
  })
}

test "a --from that's later than --to is refused" with scenarios {
  log = "zone Europe/London\n2026-07-03 03:10 fed her\n"
  with_tool(() => {
    expect refusal(2, "--from 2026-07-04 --to 2026-07-03 -o old.svg", log)
      == "--from is later than --to"
  })
}

test "days that take in the whole log change nothing" (first: Jotting, rest: List<Jotting>)
    with scenarios {
  set_time_limit(120s)
  log = logbook.log_of([first] + rest)
  dates = ([first] + rest).map(jotting => jotting.date()).sorted()
  options = if first.deed == :fed { "--paper A4 --starring Mum" } else { "" }
  with_tool(() => {
    whole = run_command(options, input: log)
    expect whole.exit_code == 0
    for days in [
      "--from {dates[0]} --to {dates[dates.size - 1]}",
      "--from 0000-01-01",
      "--to 9999-12-31",
    ] {
      expect run_command("{options} {days}", input: log) == whole
    }
  })
}

test "the sheets of some days bill each of their events once, and no other" with scenarios {
  lines = bottles(400).lines().map(line => "{line}\n")
  chosen = lines.filter(line => "2026-11-09" <= line[..10] <= "2026-11-29")
  with_tool(() => {
    var words = "", number = 1
    loop {
      sheet = run_command(
        "--from 2026-11-09 --to 2026-11-29 --paper A4 --sheet {number}",
        input: lines.join(""),
      )
      expect sheet.exit_code == 0
      words.add("{unicode.upper(words_of(sheet.stdout))} ")
      if sheet.stderr.contains("sheet {number} of {number}.") { break }
      number += 1
    }

    for index, line in lines {
      times = words.count("NUMBER {index + 1} BEFORE") + words.count("NUMBER {index + 1}, BEFORE")
      expect times == if chosen.has(line) { 1 } else { 0 }
    }

    expect number > 1 and 100 < chosen.size < 300
  })
}
