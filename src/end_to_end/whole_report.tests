// The report from top to bottom: one that's spelt out, and generated ones against the slow model.
import server/scenarios { CommandResult, run_command }
import ../main { with_files }
import ../model { Outing, Reach, ReachCount, World, days_ago }
import ../sample
import ./runs { report_on }

test "a report has each stretch's bags, the longest gaps, and what couldn't be placed"
    with scenarios {
  log = """
    2026-06-01 quay up 900m L 10 via weir
    2027-01-03 mill up 420m L 7 via pipe
    2027-01-04 pool down 150m R 3
    2027-01-05 mill up 400m R 8

    """
  expect report_on(sample.map, log, "--top 3") == CommandResult {
    exit_code: 1,
    stdout: """
      Cleanups up to 2027-01-09
      Walks: 4
      Bags: 28, with 2 unplaced
      Bank covered: 1,320 m of 3,600 m

      Bags per stretch (left and right are looking downstream)
      river  from    to    length  left covered  right covered   bags
      Alder  source  weir   500 m           0 m            0 m   0.00
      Alder  weir    fork   400 m           0 m          400 m   4.45
      Alder  fork    mill   300 m         300 m          300 m  15.33
      Alder  mill    quay   200 m           0 m          200 m   2.22
      Otter  spring  pool   250 m           0 m            0 m   0.00
      Otter  pool    fork   100 m           0 m          100 m   3.67
      Drain  pipe    pool    50 m           0 m           20 m   0.33

      Overdue after 90 days: 2,880 m, longest 3 of 8
      length  river  bank   from    to
       900 m  Alder  left   source  fork
       900 m  Alder  right  source  fork
       350 m  Otter  left   spring  fork

      Never visited: 2,280 m, longest 3 of 7
      length  river  bank   from    to
       900 m  Alder  left   source  fork
       500 m  Alder  right  source  weir
       350 m  Otter  left   spring  fork

      Needs attention
      line 4  100 m and 2 bags unplaced: no landmark says which branch was taken at fork

      """,
  }
}

type Days = Int where 0 <= it <= 3
type Top = Int where 1 <= it <= 20

test "the whole report and its exit code match the model" (
  reaches: [Reach; 6],
  size: ReachCount,
  log: List<Outing?>,
  days: Days,
  top: Top,
  lists_walks: Bool,
  has_sheet: Bool,
  period: Days?,
) with scenarios {
  world = World { reaches: copy reaches[..size] }
  expected = world.report(log, days, top, lists_walks, has_sheet, period.map(age => Int(age)))
  lines = log.map(line => line?.line() else "2027-01-09 0 up 1m both 7")
  with_files(world.map_text(), lines.join("\n"), () => {
    walks = if lists_walks { "--walks" } else { "" }
    sheet = if has_sheet { "--sheet" } else { "" }
    since = if period is some(age) { "--since {days_ago(age)}" } else { "" }
    options = "--days {days} --top {top} --mouths {world.mouths()} {walks} {sheet} {since}"
    run = run_command("report map log --today {sample.today} {options}")
    expect run.stdout.lines().map(line => line.words().list().join(" "))
      == expected.lines().map(line => "{line}")
    expect run.exit_code == if expected.contains("Needs attention") { 1 } else { 0 }
    expect run.stderr == ""
  })
}
