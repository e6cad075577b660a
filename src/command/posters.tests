// Sets whole posters beside the model, with and without chosen days.
import server/scenarios { run_command }
import ../inspector
import ../logbook { Day, Jotting }
import ../main { refusal, with_tool }
import ../model
import ../proofreader { read_poster }

fn choosing(from: Day?, to: Day?) -> Text {
  [from.map(day => "--from {day.written()}"), to.map(day => "--to {day.written()}")]
    .filter_map(option => option)
    .join(" ")
}

// Sets the finished poster beside the log that it was made from.
fn expect_faithful_poster(whole_log: [Jotting], from: Day? = none, to: Day? = none) {
  log = model.on_days(whole_log, from, to)
  printed = run_command(choosing(from, to), input: logbook.log_of(whole_log))
  expect printed.exit_code == 0
  inspector.expect_faithful(read_poster(printed.stdout), log, whole_log)
}

test "the poster says what its log does" (first: Jotting, rest: List<Jotting>) with scenarios {
  set_time_limit(120s)
  with_tool(() => expect_faithful_poster([first] + rest))
}

test "a poster with any number of ranks says what its log does" with scenarios {
  with_tool(() => expect_faithful_poster(logbook.scattered(each(1, 2, 3, 5, 12, 60))))
}

// An event every half hour, from midnight on.
fn vigil(events: Size) -> List<Jotting> {
  List.filled_by(events, n => {
    Jotting { town: :london, month: 2, minute: 30 * n, deed: :paced, notation: :by_zone }
  })
}

test "the poster of a full, nearly full or empty house says what its log does" with scenarios {
  full = vigil(48)
  (log, words) = each(
    (full, "YOU REACHED THEM ALL"),
    (full.filter(jotting => not 1020 <= jotting.minute <= 1140), "YOU PLAYED TO ALL BUT"),
    (List.filled(3, full[31]), "YOU PLAYED TO AN ESTIMATED NOBODY"),
  )

  expect model.foot(log, log).contains(words)
  with_tool(() => expect_faithful_poster(log))
}

test "a poster of some days says what they do, if there can be one" (
  first: Jotting,
  rest: List<Jotting>,
  from: Day?,
  to: Day?,
) with scenarios {
  set_time_limit(120s)
  log = [first] + rest
  dates = log.map(jotting => jotting.date()).sorted()
  with_tool(() => {
    if not model.on_days(log, from, to).is_empty() { return expect_faithful_poster(log, from, to) }

    (days, text) = (choosing(from, to), logbook.log_of(log))
    if (from, to) is (some(start), some(end)) and start.written() > end.written() {
      expect refusal(2, days, text) == "--from is later than --to"
    } else {
      expect refusal(1, days, text)
        == "the log has no events on those days. It runs from {dates[0]} to {dates[dates.size - 1]}"
    }
  })
}

test "one day's poster is true when other days reached many cities or all" with scenarios {
  day = Day { month: 5, number: 15 }
  (log, words) = each(
    (vigil(48)[40..] + logbook.scattered(60), "The Management regrets"),
    (vigil(48) + logbook.scattered(12), "no regrets"),
  )

  billed = model.on_days(log, day, day)
  expect model.foot(billed, log).contains(words) and model.regret(billed) != model.regret(log)
  with_tool(() => expect_faithful_poster(log, day, day))
}
