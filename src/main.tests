// These tests run the real main on a simulated machine.
import server/scenarios { CommandResult, read_file, run_command }
import ./logbook { Jotting }
import ./model
import ./proofreader

const bottle: Str = "2026-03-20 00:00 warmed a bottle\n"

fn with_tool(scene: fn()) {
  scenarios.run(main, autostart: false, files: [("log", bottle), ("old.svg", "old")], scene)
}

fn refusal(exit_code: u8, message: Str) -> CommandResult {
  CommandResult { exit_code, stderr: "audience: {message}\n" }
}

test "the poster is printed or saved, from a file or from standard input" with scenarios {
  with_tool(() => {
    printed = run_command("log --zone Europe/London")
    expect printed.exit_code == 0 and printed.stderr == ""
    expect printed.stdout.contains("Warmed a Bottle, Before the Waking Millions of Dhaka.")
    expect run_command("-o new.svg", input: "zone Europe/London\n{bottle}") == CommandResult {}
    expect read_file("new.svg") == printed.stdout
  })
}

test "the same hour in another zone plays to another city" with scenarios {
  with_tool(() => {
    expect run_command("log -z America/New_York").stdout.contains("Millions of Cairo.")
  })
}

test "a bad log is refused, and leaves an earlier poster alone" with scenarios {
  with_tool(() => {
    expect run_command("-z UTC -o old.svg", input: "{bottle}2026-03-20 04:00\n")
      == refusal(1, "line 2: there's a time here, but no event")
    expect run_command("-o old.svg", input: "# nothing\n")
      == refusal(1, "the log has no events, so there's nothing to bill")
    expect read_file("old.svg") == "old"
  })
}

test "a bad command is refused, and leaves the log alone" with scenarios {
  with_tool(() => {
    expect run_command("log -z UTC -o ./log") == refusal(2, "--out would overwrite the log")
    expect run_command("-z UTC -o log", input: bottle)
      == refusal(2, "--out would overwrite the log")
    expect run_command("missing") == refusal(2, "\"missing\": no such file or folder")
    expect run_command("log -z Narnia")
      == refusal(2, "there's no time zone called 'Narnia'. Use a name such as Europe/London")
    expect run_command("log -z UTC -o missing/new.svg").exit_code == 3
    expect read_file("log") == bottle
  })
}

// Sets the finished poster beside the log that it was made from.
fn expect_faithful_poster(log: [Jotting]) {
  printed = run_command("", input: logbook.log_of(log))
  expect printed.exit_code == 0
  reading = proofreader.read_poster(printed.stdout)
  expect reading.turns == model.turns(log)
  expect reading.foot == model.foot(log)
}

test "the poster says what its log does" (first: Jotting, rest: List<Jotting>) with scenarios {
  with_tool(() => expect_faithful_poster([first] + rest))
}

test "so does a poster with any number of ranks" with scenarios {
  with_tool(() => expect_faithful_poster(logbook.scattered(each(1, 2, 3, 5, 12, 60))))
}

// An event every half hour, from midnight on.
fn vigil(events: Size) -> List<Jotting> {
  List.filled_by(events, n => {
    Jotting { town: :london, month: 2, minute: 30 * n, deed: :paced, notation: :by_zone }
  })
}

test "so does the poster of a full house, a nearly full one or an empty one" with scenarios {
  full = vigil(48)
  (log, words) = each(
    (full, "YOU REACHED THEM ALL"),
    (full.filter(jotting => not 1020 <= jotting.minute <= 1140), "YOU PLAYED TO ALL BUT"),
    (List.filled(3, full[31]), "YOU PLAYED TO AN ESTIMATED NOBODY"),
  )

  expect model.foot(log).contains(words)
  with_tool(() => expect_faithful_poster(log))
}
