// How the command reads times and zones, and what it says when it refuses one.
import server/scenarios { run_command }
import ../logbook
import ../main { poster_of, refusal, with_tool }
import ../proofreader { read_poster }

test "midnight in New York plays to Cairo" with scenarios {
  with_tool(() => {
    expect run_command("log -z America/New_York").stdout.contains("Millions of Cairo.")
  })
}

test "the first and last minutes of the calendar are billed by the log's clock" with scenarios {
  (time, shown) = each(
    ("0000-01-01 00:00", "12:00 am, 1 January 0000"),
    ("9999-12-31 23:59", "11:59 pm, 31 December 9999"),
  )

  town = each(logbook.Town.all)
  with_tool(() => {
    printed = run_command("-z {town.zone}", input: "{time} woke").stdout
    expect read_poster(printed).turns[0].when == shown
  })
}

test "a time that's in doubt is refused with what to write" with scenarios {
  (line, advice) = each(
    ("2026-10-25 01:30 fed her", "Write +01:00 after it for the first, or +00:00 for the second"),
    ("2026-03-29 01:30 fed her", "the clocks went forward"),
    ("2026-01-03 3:10 (pm) fed her", "'pm' may be part of the time"),
    ("2026-01-03 03:10 EST fed her", "Use an offset such as UTC-05:00"),
    ("2026-01-03 3:10 (pm) fed her", "as in 3:10 pm UTC-05:00"),
    ("2026-07-03 22:00-06:00 night shift", "write it as UTC-06:00"),
    ("2026-07-03 03:10 15:00 min feed", "can go in quotes"),
    ("zone America/New_York\n1883-11-18 12:01 fed her", "1883-11-18T16:57:02Z for the first"),
    ("2026-01-03 03:10-03:40 fed her", "Give one time"),
    ("2026-01-03 03:10 +1000 steps", "'+1000' may be part of the time"),
    ("2026-01-03 03:10 +2000 steps", "'+2000' isn't a usual offset"),
  )

  with_tool(() => { expect refusal(1, "-z Europe/London", line).contains(advice) })
}

test "a pm or a zone that's joined to the event is refused, as it is with a dash" with scenarios {
  (line, dashed) = each(
    ("3:10 pm...fed her", "3:10 pm-fed her"),
    ("3:10 pm/fed her", "3:10 pm-fed her"),
    ("3:10 · pm · fed her", "3:10 pm-fed her"),
    ("12:10 am...fed her", "12:10 am-fed her"),
    ("3:10 pm EST/EDT fed her", "3:10 pm EST-EDT fed her"),
  )

  with_tool(() => {
    message = refusal(1, "", "zone Europe/London\n2026-11-02 {line}\n")
    expect message.starts_with("line 2: ")
    expect message == refusal(1, "", "zone Europe/London\n2026-11-02 {dashed}\n")
  })
}

test "a time that its event puts in the other half of the day is refused" with scenarios {
  (log, advice) = each(
    (
      "2026-11-01 3:10 last night sang\n2026-11-02 11:30 last night fed her",
      "11:30 am or 11:30 pm",
    ),
    (
      "2026-11-01 9:30 this morning sang\n2026-11-02 12:30 This Morning fed her",
      "12:30 am or 12:30 pm",
    ),
  )

  with_tool(() => {
    message = refusal(1, "", "zone Europe/London\n{log}\n")
    expect message.starts_with("line 3: ")
      and message.contains(advice)
      and message.contains("in quotes")
  })
}

test "a line is refused, though lines much like it before it were accepted" with scenarios {
  (lines, start) = each(
    (
      "2026-11-01 09:30 this evening sang\n2026-11-02 09:30 in the evening fed her",
      "line 3: 'in the evening' may be part of the time",
    ),
    (
      "2026-11-01 3:10 am PM's speech\n2026-11-02 03:10 P.T.A. minutes\n2026-11-03 03:10 PM's speech",
      "line 4: 'PM' may be part of the time",
    ),
    (
      "2026-11-01 03:10 wet/dirty nappy\n2026-11-02 9:30 to 10 rocked her\n2026-11-03 9:30 to 10 pm rocked her",
      "line 4: this looks like a span of time",
    ),
  )

  with_tool(() => {
    expect refusal(1, "", "zone Europe/London\n{lines}\n").starts_with(start)
  })
}

test "a time that the clocks skipped is refused in the zone that --zone gives" with scenarios {
  log = "2026-03-29 00:59 fed her\n2026-03-29 02:00 sang\n2026-03-29 01:30 made tea\n"
  with_tool(() => {
    expect refusal(1, "--zone Europe/London", log)
      == "line 3: the clocks went forward, and skipped this time"
  })
}

test "a zone line doesn't reach the lines above it" with scenarios {
  log = "2026-11-02 03:10Z fed her\n2026-11-03 03:10 sang\nzone Europe/London\n"
  with_tool(() => {
    expect refusal(1, "", log).starts_with("line 2: which time zone is this?")
  })
}

test "an event may speak of the night or the evening if its time isn't in doubt" with scenarios {
  log = """
    zone Europe/London
    2026-11-02 11:30 pm last night fed her
    2026-11-03 3:10 last night sang
    2026-11-04 07:00 night shift ended
    2026-11-05 8:00 slept through the night
    2026-11-06 10:00 "night feed"
    2026-11-07 9:30 nightlight off
    2026-11-08T10:00Z evening primrose watered
    2026-11-09 12:30 afternoon nap
    """
  with_tool(() => {
    turns = read_poster(poster_of("", log)).turns
      .map(turn => (turn.deed, "{turn.when.cut(',').0}", turn.venue))
    expect turns.size == 7
    expect turns.has(("LAST NIGHT SANG", "3:10 am", "ADDIS ABABA"))
    expect turns.has(("LAST NIGHT FED HER", "11:30 pm", "CHENGDU"))
    expect turns.has(("NIGHT SHIFT ENDED", "7:00 am", "PARIS"))
  })
}

test "the end of a shift isn't taken for an offset" with scenarios {
  time = each("22:00", "10:00 pm")
  with_tool(() => {
    message = refusal(1, "", "zone Europe/London\n2026-07-03 {time} -06:00 night shift\n")
    expect message.starts_with("line 2: ")
    expect message.contains("Give one time") and message.contains("UTC-06:00")
  })
}

test "an offset that can't be the end of a shift overrides the zone" with scenarios {
  times = [" 22:00 UTC-06:00", " 22:00 -0600", " 22:00:00 -06:00", "T22:00-06:00"]
  lines = times.map(time => "2026-07-03{time} landed\n").join("")
  with_tool(() => {
    reading = read_poster(poster_of("", "zone Europe/London\n{lines}"))
    expect reading.turns.map(turn => (turn.deed, turn.venue, turn.crowd, turn.when, turn.encores))
      == [("LANDED", "KAMPALA", "an estimated 370 million", "10:00 pm, 3 July 2026", 2)]
    expect reading.foot.starts_with("Landed, Before the Open")
  })
}

test "the zone's own offset picks one of the times that came twice" with scenarios {
  with_tool(() => {
    log = "zone America/New_York\n2026-11-01 01:30 -04:00 fed her\n2026-11-01 01:30 -05:00 sang\n"
    both = read_poster(poster_of("", log))
    expect both.turns.map(turn => (turn.deed, turn.venue, turn.crowd))
      == [("FED HER", "LAGOS", "an estimated 470 million")]
    expect both.foot.starts_with("Sang, ")
      and both.foot.contains("ashore, an estimated 320 million")

    first = read_poster(poster_of("", "zone Australia/Sydney\n2026-04-05 02:30 +1100 fed her\n"))
    expect first.description == "Fed Her, Before the Early Risers of Anchorage."
    expect first.turns[0].when == "2:30 am, 5 April 2026"
  })
}

test "a zone whose name is in doubt is refused, and a place is asked for" with scenarios {
  (name, reason) = each(
    ("EST", "summer time"),
    ("MST", "summer time"),
    ("Etc/GMT+5", "ahead of UTC or behind it"),
    ("Etc/GMT-14", "ahead of UTC or behind it"),
  )

  with_tool(() => {
    feed = "2026-07-03 01:10 fed her\n"
    for (arguments, log, exit_code, place) in [
      ("--zone {name}", feed, u8(2), ""),
      ("", "zone {name}\n{feed}", 1, "line 1: "),
      ("", "zone America/Denver\n{feed}zone {name}\n{feed}", 1, "line 3: "),
    ] {
      message = refusal(exit_code, arguments, log)
      expect message.starts_with("{place}'{name}'")
      expect message.contains(reason) and message.contains("America/New_York")
    }

    expect run_command("--zone America/New_York", input: feed).stdout.contains("Millions of Kano.")
  })
}

test "the machine's own time zone is never used" with scenarios {
  with_tool(() => {
    expect refusal(1, "TZ=Asia/Tokyo log").starts_with("line 1: which time zone is this?")
    expect run_command("TZ=Asia/Tokyo log -z UTC") == run_command("log -z UTC")
  })
}
