// Where walks are placed, from a landmark or from a measured start.
import server/scenarios
import ../demo
import ../sample
import ./runs { report_on, saved_report, section }

test "--walks shows where each walk went" with scenarios {
  log = "2027-01-03 mill up 420m L 7 via pipe\n2027-01-04 pool down 150m R 3"
  expect report_on(sample.map, log, "--walks").stdout.ends_with("""
    Where each walk was placed
    line  river  bank   from             to                bags
       1  Drain  right  20 m above pool  pool              0.33
       1  Otter  right  pool             fork              1.67
       1  Alder  right  fork             mill              5.00
       2  Otter  right  pool             fork              2.00
       2  Alder  right  fork             250 m above mill  1.00

    """)
}

test "the same bank is found from any landmark, and the way measured isn't walked" with scenarios {
  log = """
    2027-01-02 300m above mill up 200m L 2
    2027-01-03 500m above mill down 200m R 2
    2027-01-04 0.3km BELOW fork d 200m R 1
    2027-01-05 1.5km Above quay up 200m L 1
    2027-01-06 100m above mill down 400m L 4
    2027-01-07 300m below mill up 400m R 4
    """
  run = report_on(demo.map, log, "--top 1 --walks")
  expect section(run, "Where each") == """
    Where each walk was placed
    line  river  bank   from              to                bags
       1  Alder  right  500 m above mill  300 m above mill  2.00
       2  Alder  right  500 m above mill  300 m above mill  2.00
       3  Alder  right  500 m above mill  300 m above mill  1.00
       4  Alder  right  500 m above mill  300 m above mill  1.00
       5  Alder  left   100 m above mill  mill              1.00
       5  Alder  left   mill              900 m above quay  3.00
       6  Alder  left   100 m above mill  mill              1.00
       6  Alder  left   mill              900 m above quay  3.00
    """
  expect run == saved_report("same-bank-from-any-landmark", exit_code: 0)
}

test "a start can be measured onto a branch" with scenarios {
  log = """
    2027-01-02 400m above fork down 600m L 3 via otter-pool
    2027-01-03 1.6km above fork up 100m R 1 via weir
    2027-01-04 200m below otter-pool up 300m L 3
    2027-01-05 1.4km above mill down 100m R 1 via spring mill
    2027-01-06 100m below weir down 100m R 2
    """
  run = report_on(demo.map, log, "--top 1 --walks")
  expect section(run, "Where each") == """
    Where each walk was placed
    line  river        bank   from                    to                  bags
       1  Otter Brook  left   400 m above fork        fork                2.00
       1  Alder        left   fork                    600 m above mill    1.00
       2  Alder        left   300 m above weir        200 m above weir    1.00
       3  Otter Brook  right  100 m above otter-pool  otter-pool          1.00
       3  Otter Brook  right  otter-pool              400 m above fork    2.00
       4  Otter Brook  right  otter-pool              500 m above fork    1.00
       5  Alder        right  1,300 m above fork      1,200 m above fork  2.00
    """
  expect run == saved_report("start-on-a-branch", exit_code: 0)
}

test "a walk whose start can't be found is wholly unplaced" with scenarios {
  log = """
    2027-01-02 400m above fork down 600m L 3
    2027-01-02 1km above mill up 100m L 1 via weir otter-pool
    2027-01-03 1201m below mill up 500m L 2 via spring
    2027-01-03 901m above otter-pool down 500m L 2 via weir
    2027-01-04 400m above fork up 100m L 4 via oter-pool
    2027-01-04 400m above frok up 100m L 5
    2027-01-10 400m above fork up 100m L 6
    2027-01-05 0m above mill up 100m L 7
    """
  run = report_on(demo.map, log, "--top 1")
  expect section(run, "Cleanups") == """
    Cleanups up to 2027-01-09
    Walks: 7
    Bags: 23, with 23 unplaced
    Bank covered: 0 m of 14,800 m
    """
  expect section(run, "Needs attention") == """
    Needs attention
    line 1  600 m and 3 bags unplaced: its start can't be found: no landmark says which branch was taken at fork
    line 2  100 m and 1 bag unplaced: its start can't be found: its landmarks are on different branches at fork
    line 3  500 m and 2 bags unplaced: its start can't be found: the map ends at quay
    line 4  500 m and 2 bags unplaced: its start can't be found: the map ends at spring
    line 5  100 m and 4 bags unplaced: oter-pool isn't on the map
    line 6  100 m and 5 bags unplaced: frok isn't on the map
    line 7  100 m and 6 bags unplaced: 2027-01-10 is after the report's date
    line 8  unreadable, so no bags are counted: expected a distance such as 300m or 1.2km
    """
  expect run == saved_report("start-not-found", exit_code: 1)
}

test "from a measured start, a walk still needs evidence at a fork and a via on its way"
    with scenarios {
  log = """
    2027-01-02 700m below otter-pool up 400m L 4
    2027-01-03 700m below otter-pool up 400m L 4 via weir
    2027-01-04 800m above mill up 100m R 1
    2027-01-05 1.3km above quay down 100m L 2 via weir
    2027-01-06 1.3km above quay up 100m R 1 via quay mill
    2027-01-07 1200m below mill down 50m L 1
    2027-01-08 300m above mill up 100m R 1 via quay
    """
  run = report_on(demo.map, log, "--top 1 --walks")
  expect section(run, "Where each") == """
    Where each walk was placed
    line  river  bank   from              to                bags
       1  Alder  right  fork              700 m above mill  1.00
       2  Alder  right  300 m above fork  fork              3.00
       2  Alder  right  fork              700 m above mill  1.00
       5  Alder  left   200 m above mill  100 m above mill  1.00
    """
  expect section(run, "Needs attention") == """
    Needs attention
    line 1  300 m and 3 bags unplaced: no landmark says which branch was taken at fork
    line 3  100 m and 1 bag unplaced: no landmark says which branch was taken at fork
    line 4  100 m and 2 bags unplaced: weir isn't downstream of 1,300 m above quay
    line 6  50 m and 1 bag unplaced: the map ends at quay
    line 7  100 m and 1 bag unplaced: quay isn't upstream of 300 m above mill
    """
  expect run == saved_report("measured-start-then-snag", exit_code: 1)
}

test "the reason for a bad via depends on whether the start is measured" with scenarios {
  log = """
    2027-01-02 mill up 100m L 1 via quay wier
    2027-01-02 100m above mill up 100m L 2 via quay wier
    2027-01-03 mill up 100m L 3 via wier quay
    2027-01-03 900m above mill up 100m L 4 via quay
    2027-01-04 mill down 100m L 5 via mill quay
    2027-01-04 mill down 100m R 6 via fork
    2027-01-05 mill up 1km L 5 via weir spring
    """
  run = report_on(demo.map, log, "--top 1 --walks")
  expect section(run, "Needs attention") == """
    Needs attention
    line 1  100 m and 1 bag unplaced: quay isn't upstream of mill
    line 2  100 m and 2 bags unplaced: wier isn't on the map
    line 3  100 m and 3 bags unplaced: wier isn't on the map
    line 4  100 m and 4 bags unplaced: its start can't be found: no landmark says which branch was taken at fork
    line 6  100 m and 6 bags unplaced: fork isn't downstream of mill
    line 7  200 m and 1 bag unplaced: its landmarks are on different branches at fork
    """
  expect run == saved_report("bad-vias", exit_code: 1)
}
