// How a walk's bags are shared between stretches, and how the shares are printed.
import server/scenarios { run_command }
import ../demo
import ../main { with_files }
import ../sample
import ../shorthand
import ./runs { report_on, saved_report, section }

test "a regular's bags are spread over their whole route" with scenarios {
  map = """
    river,from,to,metres
    Alder,weir,bridge,400
    Alder,bridge,mill,300
    Alder,mill,quay,300

    """
  weeks = List.filled_by(52, week => sample.today.plus_days(-7 * (week + 1)) else panic("a date"))
  log = weeks.reversed().map(date => "{date} weir down 1km L 1\n").join("")
  run = report_on(map, log, "--top 1")
  expect section(run, "Bags per") == """
    Bags per stretch (left and right are looking downstream)
    river  from    to      length  left covered  right covered   bags
    Alder  weir    bridge   400 m         400 m            0 m  20.80
    Alder  bridge  mill     300 m         300 m            0 m  15.60
    Alder  mill    quay     300 m         300 m            0 m  15.60
    """
  expect run == saved_report("weekly-walk", exit_code: 0)
}

test "a column of bags always has two decimals, and a sentence only if it isn't whole"
    with scenarios {
  map = """
    river,from,to,metres
    Alder,weir,bridge,100
    Alder,bridge,mill,100
    Alder,mill,quay,100

    """
  log = """
    2027-01-02 weir down 300m L 1
    2027-01-03 quay up 300m R 1
    2027-01-04 mill down 200m R 1
    2027-01-05 mill down 200m R 2
    2027-01-06 bridge down 300m R 1
    2027-01-07 bridge up 150m L 0

    """
  run = report_on(map, log, "--top 1 --walks")
  expect run.stdout.contains("Bags: 6, with 1.83 unplaced\n")
  expect run.stdout.contains("4  Alder  right  mill    quay    1.00\n")
  expect section(run, "Needs attention") == """
    Needs attention
    line 3  100 m and 0.50 bags unplaced: the map ends at quay
    line 4  100 m and 1 bag unplaced: the map ends at quay
    line 5  100 m and 0.33 bags unplaced: the map ends at quay
    line 6  50 m and 0 bags unplaced: the map ends at weir
    """
  expect run == saved_report("decimals", exit_code: 1)
}

test "the largest distance and count of bags are shared exactly" with scenarios {
  log = "2027-01-04 source down 999999999m L 999999999\n"
  run = report_on(demo.map, log, "--top 1 --walks")
  expect run.stdout.contains("Bags: 999,999,999, with 999,994,099 unplaced\n")
  expect section(run, "Where each") == """
    Where each walk was placed
    line  river  bank  from    to        bags
       1  Alder  left  source  weir  2,500.00
       1  Alder  left  weir    fork  1,400.00
       1  Alder  left  fork    mill    800.00
       1  Alder  left  mill    quay  1,200.00
    """
  expect run == saved_report("largest-walk", exit_code: 1)
}

type Figure = Decimal(2)
type Repeats = Int where 1 <= it <= 20

fn hundredths(printed: Str) -> Int {
  (Figure.read(printed.replace(",", "")) else panic("{printed} isn't a number")).units
}

test "however often a walk is repeated, its printed bags add up and follow the distance" (
  lengths: [shorthand.Distance; 3],
  metres: shorthand.Distance,
  bags: shorthand.Bags,
  is_up: Bool,
  repeats: Repeats,
) with scenarios {
  // Whichever way it goes, the walk meets the stretches in the order of `lengths`.
  rows = List.filled_by(3, at => {
    ends = if is_up { "{at + 1},{at}" } else { "{at},{at + 1}" }
    "A,{ends},{lengths[at]}\n"
  })

  walk = "2027-01-09 0 {if is_up { "up" } else { "down" }} {metres}m L {bags}\n"
  with_files("river,from,to,metres\n" + rows.join(""), walk.repeat(repeats), () => {
    output = run_command("report map log --today 2027-01-09").stdout
    lines = output.lines().map(line => line.words().list())
    ["Bags:", total, "with", unplaced, "unplaced"] = lines[2] else panic("no summary")
    var shares = lines[7..10].map(words => hundredths(words[words.size - 1]))
    if is_up { shares.reverse() }
    shares.push(hundredths(unplaced))
    expect shares.sum() == 100 * bags * repeats and hundredths(total) == shares.sum()

    var left: Int = metres
    for at, share in shares {
      part = if at < 3 { min(lengths[at], left) } else { left }
      left -= part
      error = i128(share) * metres - i128(100 * bags * repeats) * part
      expect -repeats * metres < error < repeats * metres
    }
  })
}
