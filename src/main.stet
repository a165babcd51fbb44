// The command line, and all input and output.
import cli
import io
import system
import ./compare
import ./old_reader { OldReader }
import ./shorthand { Line }

// Reads a log of riverbank cleanups.
data Options { command: Command }

type Command =
  | compare(log: cli.File)  // check that the old reader and the new one read a log alike

Options is cli.Cli { command as "COMMAND" }

// The ways that a run can fail. Each one holds the message for the user.
type Failure = bad_input(Text) | not_confirmed(Text) | output_lost(Text)

fn complain(message: Str) { io.print_error("riverbank: {system.unquoted_line(message)}") }

fn read_file(file: cli.File) -> Text {
  io.read_text(file.path()) catch e { fail Failure.bad_input(e.unquoted()) }
}

fn print(text: Str) {
  io.write_stdout(text) catch e { fail Failure.output_lost("the output is incomplete: {e}") }
}

// Returns the log's lines only if the old reader finds the same.
fn read_log(file: cli.File) -> List<Line> {
  log = read_file(file)
  lines = shorthand.read(log)
  old_lines = OldReader.read(log) catch e {
    fail Failure.not_confirmed("the old reader failed: {e.message}")
  }

  disagreements = compare.disagreements(old_lines, lines)
  if disagreements.is_empty() { return lines }
  for disagreement in disagreements { complain(disagreement.describe()) }
  fail Failure.not_confirmed(
    "the readers disagree on {disagreements.size.with_noun("line", "lines")}"
  )
}

fn run_compare(log: cli.File) -> u8 {
  lines = read_log(log)
  unreadable = lines.count(line => line.reading is :unreadable(_))
  walks = (lines.size - unreadable).with_noun("walk", "walks")
  print(
    "The readers agree: {walks}, and {unreadable.with_noun("unreadable line", "unreadable lines")}.\n"
  )
  0
}

fn run(command: Command) -> u8 {
  match command {
    :compare(log) => run_compare(log)
  }
}

fn main() -> u8 {
  options = cli.read<Options>("riverbank") catch e { return cli.report(e) }
  run(options.command) catch failure {
    match failure {
      :bad_input(message) => {
        complain(message)
        2
      }
      :not_confirmed(message) => {
        complain(message)
        3
      }
      :output_lost(message) => {
        complain(message)
        4
      }
    }
  }
}
