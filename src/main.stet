// The command line, and all input and output.
import cli
import io
import system
import tasks
import time
import zone
import ./compare
import ./network { mouth_count }
import ./old_reader { OldReader }
import ./period { Period }
import ./report { Report }
import ./river_map
import ./shorthand { Line }

// Reads a log of riverbank cleanups.
data Options { command: Command }

type Command =
  | report(map: cli.File, log: cli.File, ReportOptions)  // place a log's walks on a river map
  | compare(log: cli.File)  // check that the old reader and the new one read a log alike

type Count = Int where it >= 1

data ReportOptions {
  today: time.Date?,  // report as of this date
  since: time.Date?,  // count just the walks from this date to the report's
  days: Size = 90,    // a bank is overdue after N days without a visit
  top: Count = 10,    // list the N longest lengths
  mouths: Count = 1,  // the map has N separate river systems
  walks: Bool,        // also list where each walk was placed
  sheet: Bool,        // also give lines for logging each overdue length
}

Options is cli.Cli { command as "COMMAND" }
ReportOptions is cli.Cli { today as "--today DATE", since as "--since DATE" }

// The ways that a run can fail. Each one holds the message for the user.
type Failure = bad_input(Text) | not_confirmed(Text) | output_lost(Text)

fn complain(message: Str) { io.print_error("riverbank: {system.unquoted_line(message)}") }

fn read_file(file: cli.File) -> Text {
  io.read_text(file.path()) catch e { fail Failure.bad_input(e.unquoted()) }
}

fn print(text: Str) {
  claim if succeeds { io.write_stdout(text) returned _ }

  io.write_stdout(text) catch e { fail Failure.output_lost("the output is incomplete: {e}") }
}

// Returns the log's lines only if the old reader finds the same.
fn read_log(file: cli.File) -> List<Line> {
  claim if succeeds {
    any read_file(_) returned text {
      result == shorthand.read(text)
        and any OldReader.read(asked) returned old_lines {
          asked == text and compare.all_agree(old_lines, result)
        }
    }
  }

  log = read_file(file)
  lines = shorthand.read(log)

  // The call panics if Python's process dies, or if its answer doesn't fit an Entry.
  old_lines = tasks.isolated(() => OldReader.read(log)) catch e {
    fail Failure.not_confirmed("the old reader failed: {e}")
  }

  disagreements = compare.disagreements(old_lines, lines)
  if disagreements.is_empty() { return lines }
  for disagreement in disagreements { complain(disagreement.describe()) }
  fail Failure.not_confirmed(
    "the readers disagree on {disagreements.size.with_noun("line", "lines")}"
  )
}

fn run_compare(log: cli.File) -> u8 {
  lines = read_log(log)
  unreadable = lines.count(line => line.reading is :unreadable(_))
  walks = (lines.size - unreadable).with_noun("walk", "walks")
  print(
    "The readers agree: {walks}, and {unreadable.with_noun("unreadable line", "unreadable lines")}.\n"
  )
  0
}

fn local_date() -> time.Date {
  here = zone.local(system.time_zone()) catch e { fail Failure.bad_input("{e}") }
  here.to_local(Clock.now()).date
}

fn run_report(map: cli.File, log: cli.File, options: ReportOptions) -> u8 {
  // No part of the map has come adrift, as a river system that nobody expected.
  claim before Report.of(network, _, _) { mouth_count(network) == options.mouths }

  claim before Report.of(_, lines, settings) {
    settings.days == options.days and any read_log(_) returned agreed { agreed == lines }
  }

  claim before Report.of(_, _, settings) {
    if options.today is some(asked) {
      settings.period.today == asked
    } else {
      local_date returned settings.period.today
    }
  }

  // The period is the one that was asked for. It never starts after the report's date, where it
  // would leave out every walk.
  claim before Report.of(_, _, settings) {
    settings.period.since == options.since
      and if options.since is some(since) { since <= settings.period.today }
  }

  // It only exits with 0 once it has printed a report in which no line needs attention.
  claim if succeeds and result == 0 {
    any Report.of(_, _, _) returned written {
      written.is_complete and any print(text) returned _ { text == written.text }
    }
  }

  map_text = read_file(map)
  network = river_map.read(map_text, options.mouths) catch e {
    fail Failure.bad_input("{map.text()}: {e.message()}")
  }

  today = options.today else local_date()
  if options.since is some(since) and since > today {
    fail Failure.bad_input("--since {since} is after the report's date, {today}")
  }

  settings = report.Settings {
    period: Period { since: options.since, today },
    days: options.days,
    top: options.top,
    lists_walks: options.walks,
    has_sheet: options.sheet,
  }

  written = Report.of(network, read_log(log), settings)
  print(written.text)
  if written.is_complete { 0 } else { 1 }
}

fn run(command: Command) -> u8 {
  // Nothing is printed about a log unless the readers agreed on it.
  claim before print(_) { compare.disagreements returned [] }
  claim never uses Stdout except [print]
  claim if succeeds and command is :report(_, _, _) { run_report returned result }

  match command {
    :report(map, log, options) => run_report(map, log, options)
    :compare(log) => run_compare(log)
  }
}

fn main() -> u8 {
  // Neither a failure nor a report that needs attention is turned into 0.
  claim if result == 0 { run never called or run returned 0 }

  options = cli.read<Options>("riverbank") catch e { return cli.report(e) }
  run(options.command) catch failure {
    match failure {
      :bad_input(message) => {
        complain(message)
        2
      }
      :not_confirmed(message) => {
        complain(message)
        3
      }
      :output_lost(message) => {
        complain(message)
        4
      }
    }
  }
}
