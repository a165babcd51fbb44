// The lists of bank under "Overdue" and "Never visited".
import server/scenarios { run_command }
import ../main { with_files }
import ./runs { report_on }

const one_stretch = "river,from,to,metres\nA,a,b,100"

test "a bank is overdue from the day after the limit, which is 90 days unless it's given"
    with scenarios {
  (option, last_day, day_after) = each(
    ("", "2027-04-09", "2027-04-10"),
    ("--days 0", "2027-01-09", "2027-01-10"),
    ("--days 1", "2027-01-10", "2027-01-11"),
    ("--days 731", "2029-01-09", "2029-01-10"),
  )
  with_files(one_stretch, "2027-01-09 a down 100m L 0\n2027-01-09 a down 100m R 0", () => {
    expect run_command("report map log --today {last_day} {option}").stdout
      .ends_with(": none\n\nNever visited: none\n")
    expect run_command("report map log --today {day_after} {option}").stdout
      .contains(": 200 m, longest 2 of 2\n")
  })
}

test "the oldest visit is still a visit, however long ago" with scenarios {
  log = "0001-01-01 a down 100m L 0\n0001-01-01 a down 100m R 0"
  report = report_on(one_stretch, log, today: "9999-12-31").stdout
  expect report.contains("Overdue after 90 days: 200 m")
    and report.ends_with("Never visited: none\n")
}

test "a gap can end between landmarks, and --days says what's overdue" with scenarios {
  log = "2027-01-07 b up 30m R 0\n2027-01-07 a down 100m R 0\n2027-01-09 a down 70m L 0"
  with_files(one_stretch, log, () => {
    expect run_command("report map log --today 2027-01-09 --days 1").stdout.ends_with("""
      Overdue after 1 day: 130 m, longest 2 of 2
      length  river  bank   from          to
       100 m  A      right  a             b
        30 m  A      left   30 m above b  b

      Never visited: none

      """)
    expect run_command(each("report map log --days -1", "report map log --top 0")).exit_code == 2
  })
}

test "--top sets the rows of both tables, and is 10 unless it's given" with scenarios {
  (option, rows) = each(("", 10), ("--top 1", 1), ("--top 11", 11), ("--top 1000", 60))
  var map = "river,from,to,metres\n"
  for n in 1..=30 { map.add("R{n},spring{n},sea,{n}\n") }
  tables = report_on(map, "", option).stdout.split_text("\n\n").list()[2..]
  expect tables.size == 2
  for listing in tables {
    expect listing.contains(": 930 m, longest {rows} of 60\n") and listing.lines().size == rows + 2
  }
}

test "equal lengths go by the river nearest a mouth, then left bank first, then lowest first"
    with scenarios {
  map = "river,from,to,metres\nFar,x,c,5\nMain,c,b,10\nNear,y,b,5\nMain,b,a,5"
  log = "2027-01-09 b up 5m L 0 via c\n2027-01-09 b up 5m R 0 via c"
  expect report_on(map, log).stdout.ends_with("""
    length  river  bank   from  to
       5 m  Main   left   b     a
       5 m  Main   left   c     5 m above b
       5 m  Main   right  b     a
       5 m  Main   right  c     5 m above b
       5 m  Near   left   y     b
       5 m  Near   right  y     b
       5 m  Far    left   x     c
       5 m  Far    right  x     c

    """)
}
