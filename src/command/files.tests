// Which files --out replaces, and that it never harms a log.
import sim
import server/scenarios { CommandResult, check_all_or_nothing, read_file, run_command, write_file }
import ../logbook { Jotting }
import ../main { bottle, refusal, with_tool, would_overwrite }

test "an earlier poster or an empty file is replaced" with scenarios {
  with_tool(() => {
    write_file("new.svg", "")
    for zone in ["Asia/Tokyo", "Europe/London"] {
      expect run_command("log -z {zone} -o new.svg") == CommandResult {}
      expect read_file("new.svg") == run_command("log -z {zone}").stdout
    }
  })
}

test "a log is unchanged when --out names it, or names a missing folder" with scenarios {
  log = "zone Europe/London\n2026-11-02 00:10 warmed a bottle\n"
  with_tool(() => {
    write_file("log", log)
    expect refusal(2, "--out log", "zone Europe/London\n2026-11-03 03:10 sang\n") == would_overwrite
    expect refusal(3, "log --out missing/poster.svg").starts_with("couldn't write the poster")
  })
}

test "a log that gains a line during the run still isn't overwritten" with scenarios {
  with_tool(() => {
    longer = "{bottle}2026-03-20 03:00 sang\n"
    operation = each(1..=20)
    (refused, added) = sim.pause_at_file_operation(
      operation,
      1m,
      () => run_command("log -z UTC -o log"),
      _ => write_file("log", longer),
    )

    if operation == 20 { expect added is none }  // So no operation was left out.
    expect refused == CommandResult { exit_code: 2, stderr: "audience: {would_overwrite}\n" }
    expect read_file("log") == if added is none { bottle } else { longer }
  })
}

test "a log isn't overwritten when only part of it is piped in" with scenarios {
  with_tool(() => {
    write_file("log", "{bottle}2026-03-20 03:00 sang\n")
    expect refusal(2, "-z UTC -o log", bottle) == would_overwrite
  })
}

test "no log is overwritten, whatever is read" (kept: List<Jotting>, fed: Jotting) with scenarios {
  heading = each("zone UTC\n", "\u{feff}\n# <svg>\n", "date,time,event\n")
  source = each("", "other")
  with_tool(() => {
    input = logbook.log_of([fed])
    write_file("log", "{heading}{logbook.log_of(kept)}")
    write_file("other", input)
    expect refusal(2, "{source} -o log", input) == would_overwrite
  })
}

test "a crash or a failing disk leaves the old poster or the new one" with scenarios {
  set_time_limit(120s)
  with_tool(() => check_all_or_nothing("log -z UTC -o old.svg"))
}
