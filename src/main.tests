// These tests run the real main, and the real Python reader, on a simulated machine.
import glue
import server/scenarios { CommandResult, run_command, start_command, write_file }

fn with_log(log: Str, scene: fn()) {
  scenarios.run(main, autostart: false, files: [("log", log)], scene)
}

test "compare counts the lines that both readers agree on" with scenarios {
  with_log("2027-01-03 mill up 300m L 4\n# a note\noops\n", () => {
    expect run_command("compare log")
      == CommandResult { stdout: "The readers agree: 1 walk, and 1 unreadable line.\n" }
  })
}

test "a disagreement stops the run" with scenarios {
  with_log("oops\n", () => {
    OldReader.read.answer_next([])
    expect run_command("compare log") == CommandResult {
      exit_code: 3,
      stderr: "riverbank: line 1: the old reader skips it, and the new one refuses it\n"
        + "riverbank: the readers disagree on 1 line\n",
    }
  })
}

type BrokenReader {}

BrokenReader is OldReader {
  fn read(self, _log: Str) -> List<old_reader.OldLine> fails glue.LibraryError {
    fail glue.LibraryError { message: "broken" }
  }
}

test "a failure of the old reader stops the run" with scenarios, OldReader = BrokenReader {} {
  with_log("", () => {
    expect run_command("compare log")
      == CommandResult { exit_code: 3, stderr: "riverbank: the old reader failed: broken\n" }
  })
}

test "a log that's missing or isn't text is refused" with scenarios {
  with_log("", () => {
    expect run_command("compare x")
      == CommandResult { exit_code: 2, stderr: "riverbank: x: no such file or folder\n" }
    write_file("latin", [0xe9])
    expect run_command("compare latin").exit_code == 2
  })
}

test "lost output is a failure" with scenarios {
  with_log("", () => {
    process = start_command("compare log")
    process.close_output()
    expect process.wait_for_exit(1m) == 4
  })
}
