// Which maps get a report, and what a user is told about the others.
import server/scenarios { run_command, write_file }
import ../demo
import ../main { with_files }
import ./runs { refusal, report_on, saved_report, section }

test "a bad map is refused, under its file's name" with scenarios {
  file = each("map", "river.csv")
  with_files("", "", () => {
    write_file(file, "river,from,to,metres\nA,x,y,1\nA,x,z,1")
    expect run_command("report {file} log") == refusal("{file}: more than one stretch flows from x")
  })
}

test "a misspelt landmark doesn't remove a fork" with scenarios {
  map = demo.map.replace("otter-pool,fork", "otter-pool,frok")
  expect report_on(map, "2027-01-04 mill up 1km L 5\n", "--top 1")
    == refusal("map: the map has 2 mouths (quay, frok), but --mouths is 1")
}

test "--mouths has to be the map's own number, and at least 1" with scenarios {
  with_files(demo.map, "", () => {
    expect run_command("report map log --mouths 2")
      == refusal("map: the map has 1 mouth (quay), but --mouths is 2")
    expect run_command("report map log --mouths 0")
      == refusal("--mouths must be at least 1 (see --help)")
  })
}

test "--mouths lets a map hold separate river systems" with scenarios {
  map = """
    river,from,to,metres,note
    Alder,mill,quay,1200,"steep, ""very"" muddy"

    Birch Beck,tarn,beach,500,

    """
  log = "2027-01-04 quay up 600m L 5\n2027-01-05 tarn down 500m L 2\n"
  run = report_on(map, log, "--top 1 --mouths 2")
  expect section(run, "Bags per stretch") == """
    Bags per stretch (left and right are looking downstream)
    river       from  to      length  left covered  right covered  bags
    Alder       mill  quay   1,200 m           0 m          600 m  5.00
    Birch Beck  tarn  beach    500 m         500 m            0 m  2.00
    """
  expect run == saved_report("two-river-systems", exit_code: 0)
}

test "a landmark's name can't send an escape code to the terminal" with scenarios {
  (name, spelt, option, line) =
    each(("spring", "spr\u{1b}[2Jing", "--sheet", 6), ("source", "sou\u{9b}rce", "", 2))
  expect report_on(demo.map.replace(name, spelt), "2027-01-03 mill up 300m L 2\n", option)
    == refusal("map: from: can't have a control character, on line {line}")
}

test "ditto marks in an ignored column, or in its heading, don't swallow a stretch" with scenarios {
  in_cells = """
    river,from,to,metres,owner
    Alder,source,weir,2500,council
    Alder,weir,fork,1400,council
    Alder,fork,mill,800,council
    Alder,mill,quay,1200,"
    Otter Brook,spring,otter-pool,900,trust
    Otter Brook,otter-pool,fork,600,"

    """
  in_heading = """
    river,from,to,metres,"
    Otter Brook,otter-pool,fork,600,"
    Alder,weir,fork,1400,council
    Alder,fork,mill,800,council

    """
  (map, column, line) = each((in_cells, "owner", 5), (in_heading, "column 5", 1))
  expect report_on(map, "2027-01-04 mill up 1km L 5\n", "--top 1")
    == refusal("map: {column}: can't have a line break (is there a stray quote?), on line {line}")
}

test "a thousands comma doesn't make a stretch 1 m long" with scenarios {
  map = "river,from,to,metres,notes\nAlder,fork,mill,800,steep\nAlder,mill,quay,1,200\n"
  expect report_on(map, "2027-01-04 quay up 500m L 4", "--top 1") == refusal(
    "map: metres: can't have a thousands comma (if it hasn't one, put this column last), on line 3"
  )
}

test "other numbers can follow a stretch's length" with scenarios {
  map = """
    river,from,to,metres,height
    Alder,source,weir,40,1200
    Alder,weir,fork,800,120
    Alder,fork,mill,60,95
    Alder,mill,quay,1,low
    """
  run = report_on(map, "2027-01-04 source down 900m L 9", "--top 1")
  expect run.stdout.contains("Bank covered: 900 m of 1,802 m\n")
  expect run == saved_report("numbers-after-lengths", exit_code: 0)
}

test "a spreadsheet's map is read, and its rows order the rivers that are equally near a mouth"
    with scenarios {
  map = "\u{feff}height,to,from,river,metres\r\n"
    + "120,meet,tarn,Teal Beck,300\r\n"
    + ",,,,\r\n"
    + "105,quay,meet,Alder,200\r\n"
    + "110,MEET,weir,ALDER,100\r\n"
    + "115, meet ,pipe,Reed Drain,300\r\n"
  run = report_on(map, "2027-01-08 100m above meet up 200m R 2 via pipe\n", "--top 6 --sheet")
  expect section(run, "Bags per") == """
    Bags per stretch (left and right are looking downstream)
    river       from  to    length  left covered  right covered  bags
    Alder       weir  meet   100 m           0 m            0 m  0.00
    Alder       meet  quay   200 m           0 m            0 m  0.00
    Teal Beck   tarn  meet   300 m           0 m            0 m  0.00
    Reed Drain  pipe  meet   300 m         200 m            0 m  2.00
    """
  expect run == saved_report("spreadsheet-map", exit_code: 0)
}

test "a line break is reported before a bad cell in an earlier row" with scenarios {
  map = """
    river,from,to,metres,notes
    Alder,mill,quay,0,
    Alder,fork,mill,800,"steep
    and muddy"

    """
  expect report_on(map, "2027-01-04 quay up 500m L 4\n")
    == refusal("map: notes: can't have a line break (is there a stray quote?), on line 3")
}

test "two main branches are reported before the number of mouths" with scenarios {
  map = """
    river,from,to,metres
    Alder,fork,quay,800
    Alder,weir,fork,1400
    ALDER,spring,fork,900
    Birch Beck,tarn,beach,500

    """
  expect report_on(map, "2027-01-04 quay up 500m L 4\n")
    == refusal("map: two branches at fork are both called Alder")
}

test "the number of mouths is reported before a thousands comma" with scenarios {
  map = "river,from,to,metres,notes\nAlder,mill,quay,1,200\nAlder,fork,mil,800,\n"
  expect report_on(map, "2027-01-04 quay up 500m L 4\n")
    == refusal("map: the map has 2 mouths (quay, mil), but --mouths is 1")
}
