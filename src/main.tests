// These tests run the real main, and the real Python reader, on a simulated machine. The ones
// here are about its files and its clock. The rest are in end_to_end/, with a file for each topic.
import server/scenarios { CommandResult, move_clock, run_command, start_command, write_file }
import ./sample

// Runs the scene on a machine that has the files `map` and `log`.
pub fn with_files(map: Str, log: Str, time_zone: Str = "UTC", scene: fn()) {
  scenarios.run(
    main,
    autostart: false,
    settings: ["TZ={time_zone}"],
    files: [("map", map), ("log", log)],
    scene,
  )
}

test "a log that's missing or isn't text is refused" with scenarios {
  with_files(sample.map, "", () => {
    expect run_command("compare x")
      == CommandResult { exit_code: 2, stderr: "riverbank: x: no such file or folder\n" }
    write_file("latin", [0xe9])
    expect run_command("compare latin").exit_code == 2
  })
}

test "lost output is a failure" with scenarios {
  with_files(sample.map, "", () => {
    process = start_command(each("compare log", "report map log"))
    process.close_output()
    expect process.wait_for_exit(1m) == 4
  })
}

test "the report is for today unless it's told otherwise" with scenarios {
  with_files(sample.map, "", () => {
    run = run_command("report map log")
    expect run.exit_code == 0
      and run.stdout.starts_with("Cleanups up to {time.date(Clock.now())}\n")
  })
}

test "today is the date where the machine is, and not at Greenwich" with scenarios {
  // The simulated clock starts on 2027-03-01, just after 09:00 UTC.
  (time_zone, hours_later, today, exit_code) = each(
    ("NZST-12", 2, "2027-03-01", 1),
    ("NZST-12", 3, "2027-03-02", 0),
    ("HST10", 24, "2027-03-01", 1),
    ("HST10", 25, "2027-03-02", 0),
  )
  with_files(sample.map, "2027-03-02 mill up 5m L 1", time_zone: time_zone, () => {
    move_clock(1h * hours_later)
    run = run_command("report map log")
    expect run.stdout.starts_with("Cleanups up to {today}\n") and run.exit_code == exit_code
  })
}

test "an unknown time zone is refused, unless --today makes it needless" with scenarios {
  with_files(sample.map, "", time_zone: "Nowhere/Special", () => {
    expect run_command("report map log") is CommandResult { exit_code: 2, stdout: "", .. }
    expect run_command("report map log --today 2027-01-09").exit_code == 0
  })
}
