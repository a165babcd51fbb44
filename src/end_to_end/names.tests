// Spellings that are the same name, in the map and the log.
import server/scenarios { CommandResult }
import ../demo
import ./runs { report_on, saved_report, section }

test "a difference that can't be seen doesn't split a river" with scenarios {
  map = """
    river,from,to,metres
    Al\u{ad}der,source,weir,2500
    Alder\u{a0}\u{200b},weir,fork,1400
    Alder,fork,mill,800
    Alder,mill,quay,1200
    Otter\u{a0}Brook\u{200e},spring,otter-pool,900
    Otter Brook,otter-pool,fork,600
    """
  expect report_on(map, demo.log, "--top 3") == CommandResult { exit_code: 1, stdout: demo.report }
}

test "a difference that can't be seen doesn't lose a landmark, in the map or the log"
    with scenarios {
  map = """
    river,from,to,metres
    Otter  Brook,spring,otter-pool\u{200b},900
    Otter Brook,otter-pool,fork,600
    """
  run = report_on(map, "2027-01-04 \u{200e}fork\u{a0} up 1km L 5 via sp\u{ad}ring", "--top 2")
  expect section(run, "Bags per") == """
    Bags per stretch (left and right are looking downstream)
    river        from        to          length  left covered  right covered  bags
    Otter Brook  spring      otter-pool   900 m           0 m          400 m  2.00
    Otter Brook  otter-pool  fork         600 m           0 m          600 m  3.00
    """
  expect run == saved_report("invisible-in-landmarks", exit_code: 0)
}

test "case doesn't matter in a Turkish name, but other accents do" with scenarios {
  map = """
    river,from,to,metres
    KIZILIRMAK,pınar,ISKELE,1000
    Kızılırmak,İskele,köprü,1000
    """
  log = """
    2027-01-04 iskele up 500m L 4 via PINAR
    2027-01-05 kopru up 300m L 1
    """
  run = report_on(map, log, "--top 2")
  expect section(run, "Bags per") == """
    Bags per stretch (left and right are looking downstream)
    river       from    to       length  left covered  right covered  bags
    Kızılırmak  pınar   İskele  1,000 m           0 m          500 m  4.00
    Kızılırmak  İskele  köprü   1,000 m           0 m            0 m  0.00
    """
  expect section(run, "Needs attention") == """
    Needs attention
    line 2  300 m and 1 bag unplaced: kopru isn't on the map
    """
  expect run == saved_report("turkish-names", exit_code: 1)
}
