// These tests run the real main, and the real Python reader, on a simulated machine.
import server/scenarios { CommandResult, move_clock, run_command, start_command, write_file }
import ./demo
import ./model { Outing, Reach, ReachCount, World, days_ago }
import ./sample

// Runs the scene on a machine that has the files `map` and `log`.
pub fn with_files(map: Str, log: Str, time_zone: Str = "UTC", scene: fn()) {
  scenarios.run(
    main,
    autostart: false,
    settings: ["TZ={time_zone}"],
    files: [("map", map), ("log", log)],
    scene,
  )
}

fn with_log(log: Str, time_zone: Str = "UTC", scene: fn()) {
  with_files(sample.map, log, time_zone, scene)
}

test "a log that's missing or isn't text is refused" with scenarios {
  with_log("", () => {
    expect run_command("compare x")
      == CommandResult { exit_code: 2, stderr: "riverbank: x: no such file or folder\n" }
    write_file("latin", [0xe9])
    expect run_command("compare latin").exit_code == 2
  })
}

test "lost output is a failure" with scenarios {
  with_log("", () => {
    process = start_command(each("compare log", "report map log"))
    process.close_output()
    expect process.wait_for_exit(1m) == 4
  })
}

const january = """
  2026-06-01 quay up 900m L 10 via weir
  2027-01-03 mill up 420m L 7 via pipe
  2027-01-04 pool down 150m R 3
  2027-01-05 mill up 400m R 8

  """

test "a report has each stretch's bags, the longest gaps, and what couldn't be placed"
    with scenarios {
  with_log(january, () => {
    expect run_command("report map log --today 2027-01-09 --top 3") == CommandResult {
      exit_code: 1,
      stdout: """
        Cleanups up to 2027-01-09
        Walks: 4
        Bags: 28, with 2 unplaced
        Bank covered: 1,320 m of 3,600 m

        Bags per stretch (left and right are looking downstream)
        river  from    to    length  left covered  right covered   bags
        Alder  source  weir   500 m           0 m            0 m   0.00
        Alder  weir    fork   400 m           0 m          400 m   4.45
        Alder  fork    mill   300 m         300 m          300 m  15.33
        Alder  mill    quay   200 m           0 m          200 m   2.22
        Otter  spring  pool   250 m           0 m            0 m   0.00
        Otter  pool    fork   100 m           0 m          100 m   3.67
        Drain  pipe    pool    50 m           0 m           20 m   0.33

        Overdue after 90 days: 2,880 m, longest 3 of 8
        length  river  bank   from    to
         900 m  Alder  left   source  fork
         900 m  Alder  right  source  fork
         350 m  Otter  left   spring  fork

        Never visited: 2,280 m, longest 3 of 7
        length  river  bank   from    to
         900 m  Alder  left   source  fork
         500 m  Alder  right  source  weir
         350 m  Otter  left   spring  fork

        Needs attention
        line 4  100 m and 2 bags unplaced: no landmark says which branch was taken at fork

        """,
    }
  })
}

test "the report is for today unless it's told otherwise" with scenarios {
  with_log("", () => {
    run = run_command("report map log")
    expect run.exit_code == 0
      and run.stdout.starts_with("Cleanups up to {time.date(Clock.now())}\n")
  })
}

test "today is the date where the machine is, and not at Greenwich" with scenarios {
  // The simulated clock starts on 2027-03-01, just after 09:00 UTC.
  (time_zone, hours_later, today, exit_code) = each(
    ("NZST-12", 2, "2027-03-01", 1),
    ("NZST-12", 3, "2027-03-02", 0),
    ("HST10", 24, "2027-03-01", 1),
    ("HST10", 25, "2027-03-02", 0),
  )
  with_log("2027-03-02 mill up 5m L 1", time_zone: time_zone, () => {
    move_clock(1h * hours_later)
    run = run_command("report map log")
    expect run.stdout.starts_with("Cleanups up to {today}\n") and run.exit_code == exit_code
  })
}

test "an unknown time zone is refused, unless --today makes it needless" with scenarios {
  with_log("", time_zone: "Nowhere/Special", () => {
    expect run_command("report map log") is CommandResult { exit_code: 2, stdout: "", .. }
    expect run_command("report map log --today 2027-01-09").exit_code == 0
  })
}

test "a difference that can't be seen doesn't split a river" with scenarios {
  map = """
    river,from,to,metres
    Al\u{ad}der,source,weir,2500
    Alder\u{a0}\u{200b},weir,fork,1400
    Alder,fork,mill,800
    Alder,mill,quay,1200
    Otter\u{a0}Brook\u{200e},spring,otter-pool,900
    Otter Brook,otter-pool,fork,600
    """
  with_log(demo.log, () => {
    write_file("map", map)
    expect run_command("report map log --today 2027-01-09 --top 3") == CommandResult {
      exit_code: 1,
      stdout: """
        Cleanups up to 2027-01-09
        Walks: 5
        Bags: 30, with 1 unplaced
        Bank covered: 4,600 m of 14,800 m

        Bags per stretch (left and right are looking downstream)
        river        from        to           length  left covered  right covered   bags
        Alder        source      weir        2,500 m           0 m            0 m   0.00
        Alder        weir        fork        1,400 m       1,400 m            0 m   6.00
        Alder        fork        mill          800 m         800 m          800 m  13.20
        Alder        mill        quay        1,200 m           0 m        1,200 m   7.80
        Otter Brook  spring      otter-pool    900 m           0 m            0 m   0.00
        Otter Brook  otter-pool  fork          600 m         400 m            0 m   2.00

        Overdue after 90 days: 11,600 m, longest 3 of 5
         length  river        bank   from    to
        3,900 m  Alder        left   source  fork
        3,900 m  Alder        right  source  fork
        1,500 m  Otter Brook  right  spring  fork

        Never visited: 10,200 m, longest 3 of 5
         length  river        bank   from    to
        3,900 m  Alder        right  source  fork
        2,500 m  Alder        left   source  weir
        1,500 m  Otter Brook  right  spring  fork

        Needs attention
        line 6  200 m and 1 bag unplaced: no landmark says which branch was taken at fork

        """,
    }
  })
}

test "a difference that can't be seen doesn't lose a landmark, in the map or the log"
    with scenarios {
  map = """
    river,from,to,metres
    Otter  Brook,spring,otter-pool\u{200b},900
    Otter Brook,otter-pool,fork,600
    """
  with_log("2027-01-04 \u{200e}fork\u{a0} up 1km L 5 via sp\u{ad}ring", () => {
    write_file("map", map)
    expect run_command("report map log --today 2027-01-09 --top 2") == CommandResult {
      stdout: """
        Cleanups up to 2027-01-09
        Walks: 1
        Bags: 5, with 0 unplaced
        Bank covered: 1,000 m of 3,000 m

        Bags per stretch (left and right are looking downstream)
        river        from        to          length  left covered  right covered  bags
        Otter Brook  spring      otter-pool   900 m           0 m          400 m  2.00
        Otter Brook  otter-pool  fork         600 m           0 m          600 m  3.00

        Overdue after 90 days: 2,000 m, longest 2 of 2
         length  river        bank   from    to
        1,500 m  Otter Brook  left   spring  fork
          500 m  Otter Brook  right  spring  400 m above otter-pool

        Never visited: 2,000 m, longest 2 of 2
         length  river        bank   from    to
        1,500 m  Otter Brook  left   spring  fork
          500 m  Otter Brook  right  spring  400 m above otter-pool

        """,
    }
  })
}

test "case doesn't matter in a Turkish name, but other accents do" with scenarios {
  map = """
    river,from,to,metres
    KIZILIRMAK,pınar,ISKELE,1000
    Kızılırmak,İskele,köprü,1000
    """
  log = """
    2027-01-04 iskele up 500m L 4 via PINAR
    2027-01-05 kopru up 300m L 1
    """
  with_log(log, () => {
    write_file("map", map)
    expect run_command("report map log --today 2027-01-09 --top 2") == CommandResult {
      exit_code: 1,
      stdout: """
        Cleanups up to 2027-01-09
        Walks: 2
        Bags: 5, with 1 unplaced
        Bank covered: 500 m of 4,000 m

        Bags per stretch (left and right are looking downstream)
        river       from    to       length  left covered  right covered  bags
        Kızılırmak  pınar   İskele  1,000 m           0 m          500 m  4.00
        Kızılırmak  İskele  köprü   1,000 m           0 m            0 m  0.00

        Overdue after 90 days: 3,500 m, longest 2 of 3
         length  river       bank   from    to
        2,000 m  Kızılırmak  left   pınar   köprü
        1,000 m  Kızılırmak  right  İskele  köprü

        Never visited: 3,500 m, longest 2 of 3
         length  river       bank   from    to
        2,000 m  Kızılırmak  left   pınar   köprü
        1,000 m  Kızılırmak  right  İskele  köprü

        Needs attention
        line 2  300 m and 1 bag unplaced: kopru isn't on the map

        """,
    }
  })
}

type Days = Int where 0 <= it <= 3
type Top = Int where 1 <= it <= 20

test "the whole report and its exit code match the model" (
  reaches: [Reach; 6],
  size: ReachCount,
  log: List<Outing?>,
  days: Days,
  top: Top,
  lists_walks: Bool,
  has_sheet: Bool,
  period: Days?,
) with scenarios {
  world = World { reaches: copy reaches[..size] }
  expected = world.report(log, days, top, lists_walks, has_sheet, period.map(age => Int(age)))
  lines = log.map(line => line?.line() else "2027-01-09 0 up 1m both 7")
  with_log(lines.join("\n"), () => {
    write_file("map", world.map_text())
    walks = if lists_walks { "--walks" } else { "" }
    sheet = if has_sheet { "--sheet" } else { "" }
    since = if period is some(age) { "--since {days_ago(age)}" } else { "" }
    options = "--days {days} --top {top} --mouths {world.mouths()} {walks} {sheet} {since}"
    run = run_command("report map log --today {sample.today} {options}")
    expect run.stdout.lines().map(line => line.words().list().join(" "))
      == expected.lines().map(line => "{line}")
    expect run.exit_code == if expected.contains("Needs attention") { 1 } else { 0 }
    expect run.stderr == ""
  })
}
