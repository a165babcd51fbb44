// What `--since` counts, and what it leaves out. attention.tests has the warnings that it gives.
import server/scenarios { run_command }
import ../demo
import ../main { with_files }
import ../sample
import ./runs { refusal, report_on, saved_report, section }

test "--since gives a season's figures, and says what it left out" with scenarios {
  log = """
    2026-08-15 mill down 1.2km R 6
    2026-12-05 quay up 2km L 9
    2026-12-12 fork down 2km R 4
    2027-01-03 mill up 1.2km R 6 via otter-pool
    2027-01-04 mill up 1km L 5
    """
  run = report_on(demo.map, log, "--since 2026-12-01 --top 2")
  expect section(run, "Cleanups") == """
    Cleanups from 2026-12-01 to 2027-01-09
    Walks: 4
    Bags: 24, with 1 unplaced
    Bank covered: 3,200 m of 14,800 m
    Left out: 1 walk and 6 bags
    """
  expect run == saved_report("season", exit_code: 1)
}

test "a walk on the day of --since is in, and --walks doesn't list one from the day before"
    with scenarios {
  log = """
    2026-12-01 fork down 2km L 5
    2026-11-30 quay up 2km R 1
    2026-12-02 400m above fork down 600m R 3 via otter-pool
    """
  run = report_on(demo.map, log, "--since 2026-12-01 --top 1 --walks --sheet")
  expect run.stdout.contains("Left out: 1 walk and 1 bag\n")
  expect section(run, "Where each") == """
    Where each walk was placed
    line  river        bank   from              to                bags
       1  Alder        left   fork              mill              2.00
       1  Alder        left   mill              quay              3.00
       3  Otter Brook  right  400 m above fork  fork              2.00
       3  Alder        right  fork              600 m above mill  1.00
    """
  expect run == saved_report("season-first-day", exit_code: 0)
}

test "a past season's totals leave out the walks after it" with scenarios {
  run = report_on(demo.map, demo.log, "--since 2026-06-01 --top 1 --walks", today: "2026-08-31")
  expect section(run, "Cleanups") == """
    Cleanups from 2026-06-01 to 2026-08-31
    Walks: 1
    Bags: 6, with 0 unplaced
    Bank covered: 1,400 m of 14,800 m
    Left out: 4 walks and 24 bags
    """
  expect run == saved_report("past-season", exit_code: 1)
}

test "a period can be in the past, and start before the days that count as recent" with scenarios {
  log = """
    2026-05-02 source down 1km L 4
    2026-06-30 500m below source down 2km L 6
    2026-07-01 weir up 2.5km R 5
    2026-09-30 quay up 600m L 2
    """
  run = report_on(demo.map, log, "--since 2026-07-01 --top 3", today: "2026-09-30")
  expect section(run, "Cleanups") == """
    Cleanups from 2026-07-01 to 2026-09-30
    Walks: 2
    Bags: 7, with 0 unplaced
    Bank covered: 3,100 m of 14,800 m
    Left out: 2 walks and 10 bags
    """
  expect section(run, "Overdue").starts_with("Overdue after 90 days: 14,200 m")
  expect section(run, "Never visited").starts_with("Never visited: 11,700 m")
  expect run == saved_report("long-past-season", exit_code: 0)
}

test "bank that was cleared before the period is neither overdue nor never visited" with scenarios {
  map = "river,from,to,metres\nA,a,b,100"
  log = "2026-12-31 a down 100m L 2\n2025-06-01 a down 100m R 3"
  run = report_on(map, log, "--since 2027-01-01 --sheet")
  expect section(run, "Overdue") == """
    Overdue after 90 days: 100 m, longest 1 of 1
    length  river  bank   from  to
     100 m  A      right  a     b
    """
  expect section(run, "Never visited") == "Never visited: none"
  expect run == saved_report("cleared-before-season", exit_code: 0)
}

test "--since has to be a date, and no later than the report's" with scenarios {
  // The simulated clock starts on 2027-03-01.
  (option, today, tomorrow) =
    each(("--today 2027-01-09", "2027-01-09", "2027-01-10"), ("", "2027-03-01", "2027-03-02"))
  with_files(sample.map, "2027-01-03 mill up 300m L 2\n", () => {
    expect run_command("report map log {option} --since {today}").exit_code == 0
    expect run_command("report map log {option} --since {tomorrow}")
      == refusal("--since {tomorrow} is after the report's date, {today}")

    run = run_command("report map log {option} --since {each("2026-02-30", "2026-12", "spring")}")
    expect run.exit_code == 2 and run.stdout == "" and run.stderr.contains("--since")
  })
}

test "without --since, a walk after the report's date is counted, as unplaced" with scenarios {
  log = "\u{feff}# summer\r2026-08-30 weir down 1.4km L 6\r2026-08-31 quay up 2km L 9\r\r"
    + "2026-09-01 mill up 1km R 5\r"
  run = report_on(demo.map, log, "--days 0 --top 2", today: "2026-08-31")
  expect section(run, "Cleanups") == """
    Cleanups up to 2026-08-31
    Walks: 3
    Bags: 20, with 5 unplaced
    Bank covered: 3,400 m of 14,800 m
    """
  expect section(run, "Needs attention") == """
    Needs attention
    line 5  1,000 m and 5 bags unplaced: 2026-09-01 is after the report's date
    """
  expect run == saved_report("looking-back", exit_code: 1)
}
