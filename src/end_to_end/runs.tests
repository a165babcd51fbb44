// Runs reports and picks them apart, for the tests in this folder. A test shows just the part of a
// report that it's about. If it checks the rest too, the whole report is in reports/.
import server/scenarios { CommandResult, run_command }
import ../main { with_files }

pub fn report_on(
  map: Str,
  log: Str,
  options: Str = "",
  today: Str = "2027-01-09",
) -> CommandResult {
  var run = CommandResult {}
  with_files(map, log, () => {
    run = run_command("report map log --today {today} {options}")
  })

  run
}

// The part of the report that begins with these words, as far as the next blank line.
pub fn section(run: CommandResult, title: Str) -> Text {
  found = run.stdout.split_text("\n\n").first_where(part => part.starts_with(title))
    else panic("no {title} in the report")
  found.trim_suffix("\n")
}

const reports = embed "reports/"

// A run that printed reports/NAME.txt and nothing else.
pub fn saved_report(name: Str, exit_code: Int) -> CommandResult {
  (_, bytes) = reports.first_where(((file, _)) => file == "{name}.txt") else panic("no {name}.txt")
  CommandResult { exit_code, stdout: bytes.utf8() else panic("{name}.txt isn't text") }
}

// A run that refused its input with this message.
pub fn refusal(message: Str) -> CommandResult {
  CommandResult { exit_code: 2, stderr: "riverbank: {message}\n" }
}
