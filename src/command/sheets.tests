// How --paper and --sheet fit the poster to sheets, and what they refuse.
import server/scenarios { CommandResult, read_file, run_command, write_file }
import ../fixtures { bottles }
import ../main { poster_of, refusal, with_tool, would_overwrite }
import ../proofreader { read_poster, words_of }

test "a size of paper may be written in either case" with scenarios {
  (name, size) = each(
    ("a3", `width="297mm" height="420mm"`),
    ("Letter", `width="8.5in" height="11in"`),
    ("18X24", `width="18in" height="24in"`),
  )

  with_tool(() => {
    printed = run_command("log -z UTC --paper {name}")
    expect printed.exit_code == 0 and printed.stderr == "" and printed.stdout.contains(size)
    expect run_command("log -z UTC --paper {name} -o old.svg") == CommandResult {}
    expect read_file("old.svg") == printed.stdout
    expect refusal(2, "log -z UTC --paper {name} -o log") == would_overwrite
  })
}

test "an unknown size of paper is refused with the list of sizes" with scenarios {
  name = each("A5", "''", "24x18", "inches_18x24")
  with_tool(() => {
    expect refusal(2, "log -z UTC --paper {name}")
      == "--paper takes one of A4, A3, A2, A1, letter, tabloid, 18x24, 24x36"
  })
}

test "each of several sheets says which it is" with scenarios {
  with_tool(() => {
    write_file("log", bottles(400))
    first = run_command("log --paper Letter")
    count = first.stderr.cut_text("sheet 1 of ").1?.cut('.').0 else panic("it should be counted")
    note = "of {count}. Use --sheet for the others\n"
    expect first.exit_code == 0 and first.stderr == "audience: this is sheet 1 {note}"
    expect run_command("log --paper Letter --sheet 1") == first
    billed = words_of(first.stdout).count("A house of")
    expect first.stdout.contains(">And {399 - billed} more performances on the following sheets<")

    expect run_command("log --paper Letter --sheet 2 -o second.svg")
      == CommandResult { stderr: "audience: this is sheet 2 {note}" }
    second = words_of(read_file("second.svg") else panic("it should be saved"))
    next = read_poster(run_command("log").stdout).turns[billed]
    expect second.starts_with("YOUR AUDIENCE WAS WAKING Sheet 2 of {count} {next.deed} Before")
    expect refusal(2, "log --paper Letter --sheet 400")
      == "--sheet is past the end, as this bill takes {count} sheets"
  })
}

test "a sheet that there can't be is refused, and nothing is written" with scenarios {
  (arguments, message) = each(
    ("--sheet 1", "--sheet needs --paper"),
    (
      "--paper a3 --sheet {each("2", "9".repeat(30))}",
      "--sheet is past the end, as this bill takes 1 sheet",
    ),
    (
      "--paper a3 --sheet {each("0", "-1", "1.5", "two", "''")}",
      "--sheet takes a whole number from 1",
    ),
  )

  with_tool(() => {
    expect refusal(2, "log -z UTC -o old.svg {arguments}") == message
  })
}

test "an event that no sheet can hold is refused by its first words" with scenarios {
  (words, start) = each(("www ", "www ".repeat(10).trim()), ("夜", "夜".repeat(40)))
  with_tool(() => {
    log = "2026-07-03 03:10Z fed her\n2026-07-04 03:10Z {words.repeat(10_000)}\n"
    expect refusal(1, "--paper A4 -o old.svg", log)
      == "the event that begins '{start}' is too long for a sheet. Shorten it to 200 characters, or leave out --paper"
  })
}

test "a lone event that nobody woke for headlines a sheet of dark seats" with scenarios {
  with_tool(() => {
    saved = poster_of("--paper A4", "zone Europe/London\n2026-11-15 16:00 sat down\n")
    words = words_of(saved)
    expect words.contains("PRESENTS SAT DOWN Before the Open Waves of the NORTH PACIFIC")
    expect words.count("Before the") == 1 and words.contains("regrets Dhaka,")
    expect saved.contains("href='#dark'") and not saved.contains("href='#lit'")
  })
}
