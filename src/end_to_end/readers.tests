// The old reader and the new one have to agree before anything is printed.
import glue
import sim
import server/scenarios { CommandResult, run_command }
import ../main { with_files }
import ../old_reader { OldReader }
import ../sample
import ../shorthand

test "compare counts the lines that both readers agree on" with scenarios {
  with_files(sample.map, "2027-01-03 mill up 300m L 4\n# a note\noops\n", () => {
    expect run_command("compare log")
      == CommandResult { stdout: "The readers agree: 1 walk, and 1 unreadable line.\n" }
  })
}

test "both readers tell a measured start by its third word" with scenarios {
  log = """
    2027-01-02 300m above mill up 200m L 2
    2027-01-03 1.2km BELOW weir d 1km right 0 via mill  # by the old ford
    2027-01-04 above up 300m L 1
    2027-01-05 300m down 300m L 1
    2027-01-06 5m below below up 5m L 1
    2027-01-07 0m above mill up 200m L 2
    2027-01-08 300 m above mill up 200m L 2
    2027-01-08 300m above up 200m L 2
    """
  with_files(sample.map, log, () => {
    expect run_command("compare log")
      == CommandResult { stdout: "The readers agree: 5 walks, and 3 unreadable lines.\n" }
  })
}

test "a disagreement stops the run" with scenarios {
  with_files(sample.map, "oops\n", () => {
    OldReader.read.answer_next([])
    expect run_command(each("compare log", "report map log")) == CommandResult {
      exit_code: 3,
      stderr: "riverbank: line 1: the old reader skips it, and the new one refuses it\n"
        + "riverbank: the readers disagree on 1 line\n",
    }
  })
}

test "the readers have to agree on every part of an entry" with scenarios {
  walk = "2027-01-03 mill up 300m L 4 via weir"
  (part, misread) = each(
    ("03", "04"),
    ("mill", "Mill"),
    ("up", "down"),
    ("300m", "301m"),
    ("L", "R"),
    ("4", "5"),
    ("weir", "pool"),
  )
  entry = shorthand.read(walk.replace(part, misread))[0].entry() else panic("it's readable")
  with_files(sample.map, walk, () => {
    OldReader.read.answer_next([old_reader.OldLine { number: 1, entry }])
    run = run_command("report map log")
    expect run.exit_code == 3 and run.stdout == ""
    expect run.stderr.contains("the new one reads '2027-01-03 mill up 300m left 4 via weir'")
  })
}

test "the readers have to agree on every part of a measured start" with scenarios {
  misread = each("21m above mill", "20m below mill", "20m above weir", "mill")
  entry = shorthand.read("2027-01-03 {misread} up 3m L 4")[0].entry() else panic("it's readable")
  with_files(sample.map, "2027-01-03 0.02km ABOVE mill up 3m L 4", () => {
    OldReader.read.answer_next([old_reader.OldLine { number: 1, entry }])
    expect run_command("report map log") == CommandResult {
      exit_code: 3,
      stderr: "riverbank: line 1: the old reader reads '2027-01-03 {misread} up 3m left 4', "
        + "and the new one reads '2027-01-03 20m above mill up 3m left 4'\n"
        + "riverbank: the readers disagree on 1 line\n",
    }
  })
}

type BrokenReader {}

BrokenReader is OldReader {
  fn read(self, _log: Str) -> List<old_reader.OldLine> fails glue.LibraryError {
    fail glue.LibraryError { message: "broken" }
  }
}

test "a failure of the old reader stops the run" with scenarios, OldReader = BrokenReader {} {
  with_files(sample.map, "", () => {
    expect run_command("compare log")
      == CommandResult { exit_code: 3, stderr: "riverbank: the old reader failed: broken\n" }
  })
}

// A call panics if Python's process dies, or if its answer doesn't fit an Entry.
type CrashingReader {}

CrashingReader is OldReader {
  fn read(self, _log: Str) -> List<old_reader.OldLine> fails glue.LibraryError { panic("killed") }
}

test "a crash of the old reader is a failure too" with scenarios, OldReader = CrashingReader {} {
  sim.allow_panics(1)
  with_files(sample.map, "", () => {
    run = run_command(each("compare log", "report map log"))
    expect run.exit_code == 3 and run.stdout == ""
    expect run.stderr.contains("riverbank: the old reader failed: ")
  })
}
