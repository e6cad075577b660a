import cli
import io
import system
import time { Date }
import unicode
import ./bill { Act }
import ./diary
import ./paper { Paper }
import ./period { Period }
import ./poster
import ./press
import ./star { Star }
import ./zones

// Turns a log of small events into a circus poster, as SVG.
//
// Each line of the log is a date, a time and what you did, as in
// "2026-11-03 03:10 warmed a bottle". A line such as "zone Europe/London" gives the time zone of
// the lines below it.
data Options {
  log: cli.FileOrDash?,    // the log, or standard input if it's left out
  zone: Text?,             // the time zone that the log starts in, such as Europe/London
  out: cli.FileOrDash?,    // save the poster here instead of printing it
  paper: Text?,            // fit it to A4, A3, A2, A1, letter, tabloid, 18x24 or 24x36
  sheet: Text?,            // which sheet of a bill that takes several, counting from 1
  starring: cli.AnyText?,  // whose poster it is, in up to 60 characters
  from: Date?,             // the first day to bill, written as 2026-11-02
  to: Date?,               // the last day to bill
}

Options is cli.Cli {
  log as "LOG",
  zone as "-z --zone NAME",
  out as "-o --out FILE",
  paper as "--paper SIZE",
  sheet as "--sheet N",
  starring as "--starring NAME",
  from as "--from DATE",
  to as "--to DATE"
}

// Nothing else may write a file, so the claims on `run` cover all that's saved.
claim never uses files except [files.read, run]

// Each case holds the message for the user.
type Failure = bad_log(Text) | bad_command(Text) | not_written(Text)

fn read_paper(name: Str) -> Paper {
  sizes = Paper.all.map(size => size.title).join(", ")
  paper.named(name) else fail Failure.bad_command("--paper takes one of {sizes}")
}

fn read_sheet_number(options: Options) -> Int {
  digits = options.sheet else return 1
  if options.paper is none { fail Failure.bad_command("--sheet needs --paper") }
  if not digits.bytes.all(b => b.is_digit()) or digits.bytes.all(b => b == '0') {
    fail Failure.bad_command("--sheet takes a whole number from 1")
  }

  digits.to_int() else Int.max_value()  // One that's too large to hold is past the end too.
}

fn first_words(deed: Str) -> Str {
  start = unicode.first_graphemes(deed, 40).first_bytes(200)
  start.cut_last(' ').0
}

fn explain(refusal: press.Refusal) -> Failure {
  match refusal {
    :too_long(deed) => :bad_log(
      "the event that begins '{first_words(deed)}' is too long for a sheet. Shorten it to {press.longest_sure_to_fit} characters, or leave out --paper"
    )
    :no_such_sheet(count) =>
      :bad_command("--sheet is past the end, as this bill takes {count.with_noun("sheet")}")
  }
}

fn read_star(name: Str) -> Star {
  text = system.raw_name_bytes(name).into_text()
    else fail Failure.bad_command("--starring needs a name in UTF-8")
  star.named(text) else fail Failure.bad_command("--starring needs a name of 1 to 60 characters")
}

fn read_period(options: Options) -> Period {
  if (options.from, options.to) is (some(first), some(last)) and first > last {
    fail Failure.bad_command("--from is later than --to")
  }

  Period { first: options.from, last: options.to }
}

fn none_on_those_days(events: [diary.Event]) -> Failure {
  dates = events.map(event => event.date)
  (some(first), some(last)) = (dates.min(), dates.max()) else panic("an empty log is refused first")
  :bad_log("the log has no events on those days. It runs from {first} to {last}")
}

fn read_events(log: [u8], options: Options) -> List<diary.Event> {
  first_zone = options.zone.map(name => zones.named(name)) catch problem {
    fail Failure.bad_command(problem.message())
  }

  events = diary.read(log, first_zone) catch bad {
    fail Failure.bad_log("line {bad.number}: {bad.problem.message()}")
  }

  if events.is_empty() {
    fail Failure.bad_log("the log has no events, so there's nothing to bill")
  }

  events
}

// What was read may be only a part of some file, or a changed copy, so it can't show which files
// are logs. Any file that holds something other than an SVG is treated as one.
fn may_be_a_log(file: Path, log_file: Path?) -> Bool {
  if log_file is some(path) and io.is_same_file(file, path) { return true }
  io.stat(file) is some(found)
    and found.kind == :file
    and found.size > 0
    and io.open(file).read_exact(0, svg_opening.size) != svg_opening.bytes
}

const svg_opening: Str = "<svg"

spec fn is_chosen(event: diary.Event, options: Options) -> Bool {
  not (options.from is some(first) and event.date < first)
    and not (options.to is some(last) and event.date > last)
}

// The acts are just the events that were read on the chosen days, and the rest are unbilled.
spec fn is_divided_as_asked(options: Options, acts: [Act], unbilled: [Act]) -> Bool {
  any diary.read(_, _) returned events {
    acts.map(act => act.event) == events.filter(event => is_chosen(event, options))
      and unbilled.map(act => act.event) == events.filter(event => not is_chosen(event, options))
  }
}

fn run(options: Options) {
  claim before poster.draw(acts, _, unbilled) { is_divided_as_asked(options, acts, unbilled) }
  claim before press.draw(acts, _, _, _, unbilled) { is_divided_as_asked(options, acts, unbilled) }

  // The days are called empty only if they are.
  claim before none_on_those_days(events) {
    every event in events { not is_chosen(event, options) }
  }

  claim never uses files except [files.read, io.save_or_print]

  // It's saved only over a file that was found not to be a log.
  claim before io.save_or_print(out, _) {
    if out is some(file) {
      any may_be_a_log(checked, _) returned false { identical(checked, file) }
    }
  }

  size = options.paper.map(name => read_paper(name))
  number = read_sheet_number(options)
  starring = options.starring.map(name => read_star(name.text()))
  days = read_period(options)
  log = io.reader_or_stdin(options.log?.path()).read_all() catch e {
    fail Failure.bad_command("{e}")
  }

  events = read_events(log, options)
  (acts, unbilled) = days.divide(events)
  if acts.is_empty() { fail none_on_those_days(events) }
  if options.out?.path() is some(out) {
    is_taken = may_be_a_log(out, options.log?.path()) catch e { fail Failure.bad_command("{e}") }
    if is_taken {
      fail Failure.bad_command("--out would overwrite the log, or a file that isn't a poster")
    }
  }

  printed = match size {
    none => press.Printed { svg: poster.draw(acts, starring, unbilled), count: 1 }
    some(chosen) => press.draw(acts, starring, chosen, number, unbilled) catch refusal {
      fail explain(refusal)
    }
  }

  io.save_or_print(options.out?.path(), add => add(printed.svg)) catch e {
    fail Failure.not_written("couldn't write the poster: {e}")
  }

  if printed.count > 1 {
    io.print_error(
      "audience: this is sheet {number} of {printed.count}. Use --sheet for the others"
    )
  }
}

fn report(exit_code: u8, message: Str) -> u8 {
  io.report(exit_code, "audience: {system.unquoted_line(message)}")
}

fn main() -> u8 {
  options = cli.read<Options>("audience") catch e { return cli.report(e) }
  run(options) catch failure {
    return match failure {
      :bad_log(message) => report(1, message)
      :bad_command(message) => report(2, message)
      :not_written(message) => report(3, message)
    }
  }

  0
}
