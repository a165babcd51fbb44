// Which lines are listed under "Needs attention", and so make a report exit with 1.
import server/scenarios
import ../demo
import ../sample
import ./runs { report_on, saved_report, section }

test "each line that needs attention says why, in order" with scenarios {
  log = """
    2072-01-01 mill up 5m L 1
    2027-01-01 mill up 5m
    2027-01-01 m\u{1b}ll up 5m L 2
    2027-01-01 mill down 5m L 3 via weir
    2027-01-01 mill down 400m L 4
    2027-01-01 fork up 5m L 5 via weir pool
    """
  expect report_on(sample.map, log).stdout.ends_with("""
    Needs attention
    line 1  5 m and 1 bag unplaced: 2072-01-01 is after the report's date
    line 2  unreadable, so no bags are counted: expected DATE START up|down DISTANCE L|R BAGS
    line 3  5 m and 2 bags unplaced: m\u{fffd}ll isn't on the map
    line 4  5 m and 3 bags unplaced: weir isn't downstream of mill
    line 5  200 m and 2 bags unplaced: the map ends at quay
    line 6  5 m and 5 bags unplaced: its landmarks are on different branches at fork

    """)
}

test "notes and blank lines count toward a line's number" with scenarios {
  log = "# January\n\n2027-01-03 mill down 400m L 4\n\noops"
  expect report_on(sample.map, log, "--walks").stdout.ends_with("""
    line  river  bank  from  to    bags
       3  Alder  left  mill  quay  2.00

    Needs attention
    line 3  200 m and 2 bags unplaced: the map ends at quay
    line 5  unreadable, so no bags are counted: expected DATE START up|down DISTANCE L|R BAGS

    """)
}

test "any one kind of trouble is enough to exit with 1" with scenarios {
  (line, exit_code) = each(
    ("# only a note", 0),
    ("2027-01-09 mill up 5m L 1", 0),
    ("2027-01-09 mill up 5m L many", 1),
    ("2027-01-10 mill up 5m L 0", 1),
    ("2027-01-09 mall up 5m L 0", 1),
    ("2027-01-09 mill up 5m L 0 via quay", 1),
    ("2027-01-09 mill up 301m L 0", 1),
    ("2027-01-09 mill down 201m L 0", 1),
  )
  run = report_on(sample.map, "2027-01-09 quay up 5m L 1\n{line}\n2027-01-09 quay up 5m R 1")
  expect run.exit_code == exit_code and run.stdout.contains("Needs attention") == (exit_code == 1)
}

test "an old walk that's left out doesn't need attention" with scenarios {
  log = """
    2025-04-12 mil up 1km L 700
    2025-06-01 fork up 500m L 534
    2026-03-07 quay up 300m R 0
    2026-12-20 mill down 1200m L 8
    """
  run = report_on(demo.map, log, "--since 2026-04-01 --top 1")
  expect not run.stdout.contains("Needs attention")
  expect run == saved_report("left-out-old", exit_code: 0)
}

test "an earlier walk's mistake doesn't hide overdue bank without a warning" with scenarios {
  run = report_on(demo.map, "2026-11-30 source down 400km L 3", "--since 2026-12-01 --top 2")
  expect section(run, "Needs attention") == """
    Needs attention
    line 1  left out, with 394,100 m unplaced: the map ends at quay
    """
  expect run == saved_report("left-out-too-long", exit_code: 1)
}

test "a walk that's left out needs attention for --days days, in the order of the lines"
    with scenarios {
  log = """
    2027-01-04 mill up 1km L 5
    2026-12-09 mil down 1200m L 2
    2026-12-10 mil down 1200m R 4
    2026-12-20 mill up 1km R 10
    2026-12-21 source down 2500m L 1
    """
  run = report_on(demo.map, log, "--since 2027-01-01 --days 30 --top 1 --walks")
  expect section(run, "Needs attention") == """
    Needs attention
    line 1  200 m and 1 bag unplaced: no landmark says which branch was taken at fork
    line 3  left out, with 1,200 m unplaced: mil isn't on the map
    line 4  left out, with 200 m unplaced: no landmark says which branch was taken at fork
    """
  expect run == saved_report("left-out-recent", exit_code: 1)
}

test "an unreadable line, or a walk after the report, needs attention whatever the period"
    with scenarios {
  log = """
    2025-04-12 mill up 1km X 7
    2027-01-09 weir down 700m R 2
    2027-01-10 source down 1km L 3
    """
  run = report_on(demo.map, log, "--since 2027-01-09 --top 1")
  expect section(run, "Needs attention") == """
    Needs attention
    line 1  unreadable, so no bags are counted: expected L or R
    line 3  left out, with 1,000 m unplaced: 2027-01-10 is after the report's date
    """
  expect run == saved_report("left-out-future", exit_code: 1)
}

test "unreadable lines, the period's walks and those left out are listed in the log's order"
    with scenarios {
  log = """
    2026-12-20 400m above fork down 600m L 3
    2027-01-03 mill down 1500m L 5
    2027-01-04 mill up 300m L 2 to weir
    2027-01-12 mil up 300m R 1
    2026-10-11 weir up 3km R 6
    2026-10-10 spring down 9km R 7
    2027-01-05 fork up 100m L 1
    """
  run = report_on(demo.map, log, "--since 2027-01-01 --top 3")
  expect section(run, "Needs attention") == """
    Needs attention
    line 1  left out, with 600 m unplaced: its start can't be found: no landmark says which branch was taken at fork
    line 2  300 m and 1 bag unplaced: the map ends at quay
    line 3  unreadable, so no bags are counted: only 'via' and landmarks may follow the bags
    line 4  left out, with 300 m unplaced: 2027-01-12 is after the report's date
    line 5  left out, with 500 m unplaced: the map ends at source
    line 7  100 m and 1 bag unplaced: no landmark says which branch was taken at fork
    """
  expect run == saved_report("every-kind-of-problem", exit_code: 1)
}
