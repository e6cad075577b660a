// Runs the real main on a simulated machine. The tests in command/ share these helpers.
import server/scenarios { CommandResult, read_file, run_command }

pub const bottle: Str = "2026-03-20 00:00 warmed a bottle\n"
const old_poster: Str = "<svg>old</svg>"
pub const would_overwrite: Str = "--out would overwrite the log, or a file that isn't a poster"

pub fn with_tool(scene: fn()) {
  scenarios.run(main, autostart: false, files: [("log", bottle), ("old.svg", old_poster)], scene)
}

// Runs a command that should succeed in silence, and returns its poster. That has to be the same
// whether it's saved or printed.
pub fn poster_of(arguments: Str, log: Str = "") -> Text {
  expect run_command("{arguments} -o poster.svg", input: log) == CommandResult {}
  saved = read_file("poster.svg") else panic("the poster should be saved")
  expect run_command(arguments, input: log) == CommandResult { stdout: saved }
  saved
}

// Runs a command that should be refused with this exit code, and returns its message. It must print
// no poster, and leave the log and the old poster as they were.
pub fn refusal(exit_code: u8, arguments: Str, log: Str = "") -> Text {
  files = [read_file("log"), read_file("old.svg")]
  refused = run_command(arguments, input: log)
  message = refused.stderr.trim_prefix("audience: ").trim_suffix("\n")
  expect refused == CommandResult { exit_code, stderr: "audience: {message}\n" }
  expect [read_file("log"), read_file("old.svg")] == files
  message
}

test "the poster is printed or saved, from a file or from standard input" with scenarios {
  with_tool(() => {
    printed = run_command("log --zone Europe/London")
    expect printed.exit_code == 0 and printed.stderr == ""
    expect printed.stdout.contains("Warmed a Bottle, Before the Waking Millions of Dhaka.")
    expect run_command("-o new.svg", input: "zone Europe/London\n{bottle}") == CommandResult {}
    expect read_file("new.svg") == printed.stdout
  })
}

test "a bad log is refused, and leaves an earlier poster alone" with scenarios {
  with_tool(() => {
    expect refusal(1, "-z UTC -o old.svg", "{bottle}2026-03-20 04:00\n")
      == "line 2: there's a time here, but no event"
    expect refusal(1, "-o old.svg", "# nothing\n")
      == "the log has no events, so there's nothing to bill"
  })
}

test "a bad command is refused, and leaves the log alone" with scenarios {
  with_tool(() => {
    expect refusal(2, "log -z UTC -o ./log") == would_overwrite
    expect refusal(2, "-z UTC -o log", bottle) == would_overwrite
    expect refusal(2, "missing") == "\"missing\": no such file or folder"
    expect refusal(2, "log -z Narnia")
      == "there's no time zone called 'Narnia'. Use a name such as Europe/London"
    expect refusal(3, "log -z UTC -o missing/new.svg").starts_with("couldn't write the poster")
  })
}
