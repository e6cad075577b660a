import cli
import io
import system
import ./bill { Act }
import ./diary
import ./paper { Paper }
import ./poster
import ./press
import ./star { Star }

// Turns a log of small events into a circus poster, as SVG.
//
// Each line of the log is a date, a time and what you did, as in
// "2026-11-03 03:10 warmed a bottle". A line such as "zone Europe/London" gives the time zone of
// the lines below it.
data Options {
  log: cli.FileOrDash?,    // the log, or standard input if it's left out
  zone: Text?,             // the time zone that the log starts in, such as Europe/London
  out: cli.FileOrDash?,    // save the poster here instead of printing it
  paper: Text?,            // fit it to A4, A3, A2, A1, letter, tabloid, 18x24 or 24x36
  starring: cli.AnyText?,  // whose poster it is, in up to 60 characters
}

Options is cli.Cli {
  log as "LOG",
  zone as "-z --zone NAME",
  out as "-o --out FILE",
  paper as "--paper SIZE",
  starring as "--starring NAME"
}

// Nothing else may write a file, so the claims on `run` cover all that's saved.
claim never uses files except [files.read, run]

// Each case holds the message for the user.
type Failure = bad_log(Text) | bad_command(Text) | not_written(Text)

fn read_paper(name: Str) -> Paper {
  sizes = Paper.all.map(size => size.title).join(", ")
  paper.named(name) else fail Failure.bad_command("--paper takes one of {sizes}")
}

fn read_star(name: Str) -> Star {
  text = system.raw_name_bytes(name).into_text()
    else fail Failure.bad_command("--starring needs a name in UTF-8")
  star.named(text) else fail Failure.bad_command("--starring needs a name of 1 to 60 characters")
}

fn read_events(log: [u8], options: Options) -> List<diary.Event> {
  first_zone = options.zone.map(name => diary.zone_named(name)) catch problem {
    fail Failure.bad_command(problem.message())
  }

  events = diary.read(log, first_zone) catch bad {
    fail Failure.bad_log("line {bad.number}: {bad.problem.message()}")
  }

  if events.is_empty() {
    fail Failure.bad_log("the log has no events, so there's nothing to bill")
  }

  events
}

// What was read may be only a part of some file, or a changed copy, so it can't show which files
// are logs. Any file that holds something other than an SVG is treated as one.
fn may_be_a_log(file: Path, log_file: Path?) -> Bool {
  if log_file is some(path) and io.is_same_file(file, path) { return true }
  io.stat(file) is some(found)
    and found.kind == :file
    and found.size > 0
    and io.open(file).read_exact(0, svg_opening.size) != svg_opening.bytes
}

const svg_opening: Str = "<svg"

fn run(options: Options) {
  // The poster is drawn from just the events that were read.
  claim before poster.draw(acts, _) {
    any diary.read(_, _) returned events { acts.map(act => act.event) == events }
  }

  claim never uses files except [files.read, io.save_or_print]

  // It's saved only over a file that was found not to be a log.
  claim before io.save_or_print(out, _) {
    if out is some(file) {
      any may_be_a_log(checked, _) returned false { identical(checked, file) }
    }
  }

  size = options.paper.map(name => read_paper(name))
  starring = options.starring.map(name => read_star(name.text()))
  log = io.reader_or_stdin(options.log?.path()).read_all() catch e {
    fail Failure.bad_command("{e}")
  }

  events = read_events(log, options)
  if options.out?.path() is some(out) {
    is_taken = may_be_a_log(out, options.log?.path()) catch e { fail Failure.bad_command("{e}") }
    if is_taken {
      fail Failure.bad_command("--out would overwrite the log, or a file that isn't a poster")
    }
  }

  acts = events.map(event => Act(event))
  picture = match size {
    none => poster.draw(acts, starring)
    some(chosen) => press.draw(acts, starring, chosen) catch _ {
      fail Failure.bad_log("the bill is too long for one sheet. Leave out --paper")
    }
  }

  io.save_or_print(options.out?.path(), add => add(picture)) catch e {
    fail Failure.not_written("couldn't write the poster: {e}")
  }
}

fn report(exit_code: u8, message: Str) -> u8 {
  io.report(exit_code, "audience: {system.unquoted_line(message)}")
}

fn main() -> u8 {
  options = cli.read<Options>("audience") catch e { return cli.report(e) }
  run(options) catch failure {
    return match failure {
      :bad_log(message) => report(1, message)
      :bad_command(message) => report(2, message)
      :not_written(message) => report(3, message)
    }
  }

  0
}
