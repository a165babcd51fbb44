// The lines that `--sheet` gives for logging each overdue length.
import server/scenarios
import ../demo
import ./runs { report_on, saved_report, section }

test "--sheet gives a pair of lines for each overdue row, and keeps the exit code" with scenarios {
  run = report_on(demo.map, demo.log, "--top 5 --sheet")
  expect section(run, "Lines for") == """
    Lines for the log (use one of each pair)
    # Alder, left bank
    DATE source down 3900m L BAGS
    DATE fork up 3900m R BAGS via source
    # Alder, right bank
    DATE source down 3900m R BAGS
    DATE fork up 3900m L BAGS via source
    # Otter Brook, right bank
    DATE spring down 1500m R BAGS
    DATE fork up 1500m L BAGS via spring
    # Alder, left bank
    DATE mill down 1200m L BAGS
    DATE quay up 1200m R BAGS
    # Otter Brook, left bank
    DATE spring down 1100m L BAGS
    DATE 400m above fork up 1100m R BAGS via spring
    """
  expect run == saved_report("demo-sheet", exit_code: 1)
}

test "the sheet's lines can start between landmarks, and come before the walks" with scenarios {
  log = """
    2027-01-02 quay up 1500m R 3
    2027-01-02 source down 3400m L 0
    2027-01-03 source down 4km R 0
    2027-01-03 quay up 900m L 0
    2027-01-04 spring down 1100m L 0
    2027-01-04 fork up 100m R 0 via spring
    2027-01-05 spring down 1300m R 0
    """
  run = report_on(demo.map, log, "--top 10 --walks --sheet")
  expect section(run, "Lines for") == """
    Lines for the log (use one of each pair)
    # Alder, left bank
    DATE 500m above fork down 1000m L BAGS via weir
    DATE 300m above mill up 1000m R BAGS via weir
    # Alder, right bank
    DATE 700m above mill down 1000m R BAGS
    DATE 900m above quay up 1000m L BAGS
    # Otter Brook, left bank
    DATE 400m above fork down 300m L BAGS via otter-pool
    DATE 100m above fork up 300m R BAGS via otter-pool
    # Otter Brook, right bank
    DATE 200m above fork down 200m R BAGS via otter-pool
    DATE fork up 200m L BAGS via otter-pool
    """
  expect run.stdout.contains("via otter-pool\n\nWhere each walk was placed\n")
  expect run == saved_report("sheet-between-landmarks", exit_code: 0)
}

test "with nothing overdue, there's no sheet" with scenarios {
  map = "river,from,to,metres\nAlder,weir,mill,700\nAlder,mill,quay,300\n"
  log = """
    2026-12-01 weir down 200m L 2
    2026-12-01 quay up 100m R 1
    2026-12-02 weir down 1km R 5
    2027-01-08 500m above mill down 700m L 7
    """
  run = report_on(map, log, "--top 1 --sheet")
  expect run.stdout.ends_with("Overdue after 90 days: none\n\nNever visited: none\n")
  expect run == saved_report("nothing-overdue", exit_code: 0)
}

test "a length of a million kilometres gets only its note" with scenarios {
  map = "river,from,to,metres\nAlder,source,mill,999999999\nAlder,mill,quay,1\n"
  run = report_on(map, "2027-01-08 quay up 1m R 1\n", "--sheet")
  expect section(run, "Lines for") == """
    Lines for the log (use one of each pair)
    # Alder, right bank
    # Alder, left bank
    DATE source down 999999999m L BAGS
    DATE mill up 999999999m R BAGS
    """
  expect run == saved_report("too-long-for-the-log", exit_code: 0)
}
