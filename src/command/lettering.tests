// How the events' words and the star's name are set.
import unicode
import server/scenarios { run_command }
import ../main { poster_of, refusal, with_tool }
import ../proofreader { read_poster, words_of }

test "micrograms aren't billed as milligrams" with scenarios {
  with_tool(() => {
    printed = run_command("-z UTC", input: "2026-03-20 00:00 gave her 10 µg").stdout
    expect read_poster(printed).turns[0].deed == "GAVE HER 10 µg"
  })
}

test "events that differ only in their capitals are one turn, and two doses aren't" with scenarios {
  log = """
    zone Europe/London
    2026-11-02 00:30 Fed her
    2026-11-03 00:30 fed her
    2026-11-04 00:30 FED HER
    2026-11-05 03:10 gave 5 µg
    2026-11-06 03:10 gave 5 mg
    2026-11-15 16:00 sat down
    """
  with_tool(() => {
    turns = read_poster(poster_of("", log)).turns
    expect turns.map(turn => (turn.deed, turn.encores))
      == [("FED HER", 2), ("GAVE 5 µg", 0), ("GAVE 5 MG", 0)]
    expect turns[0].venue == "PATNA"
  })
}

test "the star and the run come between the masthead and the headliner" with scenarios {
  (name, shown) =
    each(("  Mum ", "MUM"), ("Mum & <Dad>", "MUM & <DAD>"), ("--zoë", "--ZOË"), ("5 µg", "5 µg"))
  with_tool(() => {
    words = words_of(poster_of("--starring '{name}'", "2026-07-03 03:10Z fed her"))
    expect words.contains(
      "PROUDLY PRESENTS {shown} One performance only, 3 July 2026 FED HER Before"
    )
  })
}

test "the run counts every event, and has the dates that were written" with scenarios {
  (log, words) = each(
    (
      "zone Pacific/Auckland\n2026-11-03 01:00 packed\nzone America/Los_Angeles\n2026-11-02 20:00 unpacked\n",
      "2 performances, 2 November 2026 to 3 November 2026 ",
    ),
    (
      "2026-02-01 00:00Z a\n2027-01-09 00:00Z a\n2025-12-31 00:00Z a\n2026-02-01 00:00Z a\n",
      "4 performances, 31 December 2025 to 9 January 2027 A ",
    ),
    ("2026-07-03 00:00+14:00 a\n2026-07-03 23:59Z a\n", "2 performances, 3 July 2026 A "),
    ("2026-07-03 24:00Z a\n2026-07-03 23:59:60Z a\n", "2 performances, 3 July 2026 A "),
  )

  with_tool(() => {
    expect words_of(poster_of("--starring Mum", log)).contains("PROUDLY PRESENTS MUM {words}")
  })
}

test "Hebrew reads from right to left, and the English beside it doesn't" with scenarios {
  (name, gave, drank) = ("אמא!", "נתתי Calpol לתינוקת!", "שתיתי Nescafe קר!")
  log = "zone Europe/London\n2026-11-02 00:30 {gave}\n2026-11-02 16:00 {drank}\n"
  with_tool(() => {
    lines = proofreader.lines_in(run_command("--paper A4 --starring '{name}'", input: log).stdout)
    expect lines.filter(line => line.is_right_to_left).map(line => line.words).join(" ")
      == "{name} {unicode.upper(gave)} {drank}"
    expect lines.any(line => line.words == ", Before the Open North Pacific")
  })
}

test "a name or a headline with two accents on a letter is set in the plain face" with scenarios {
  log = "zone Europe/London\n2026-11-02 00:30 nấu cháo\n"
  with_tool(() => {
    printed = run_command("--paper A4 --starring 'Nguyễn Tiến'", input: log).stdout
    expect printed.contains(">NGUYỄN TIẾN</text>") and printed.contains(">NẤU CHÁO</text>")
  })
}

test "a star's name that's blank or too long is refused" with scenarios {
  name = each("", "   ", "x".repeat(61))
  with_tool(() => {
    expect refusal(2, "log -z UTC -o old.svg --starring '{name}'")
      == "--starring needs a name of 1 to 60 characters"
  })
}
