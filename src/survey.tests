import ./river_map { read_rows }
import ./sample { river, stretch_below, today }

fn surveyed(walks: [Str]) -> Survey {
  lines = shorthand.read(walks.map(walk => "{today} {walk}").join("\n"))
  Survey.of(river(), lines, Period { today })
}

fn Survey.bags_below(self, name: Str) -> Litter { @tally(stretch_below(name)).bags }

test "overlapping walks count once for distance, and each for bags" {
  survey =
    surveyed(["mill up 200m L 3", "mill up 200m L 3", "fork down 150m R 1", "mill up 9m R 2"])
  expect survey.covered_metres(river(), stretch_below("fork"), :right) == 300
  expect survey.covered_metres(river(), stretch_below("fork"), :left) == 9
  expect survey.bags_below("fork") == 9
}

test "bags are shared by distance, and an odd hundredth goes to the largest remainder" {
  survey = surveyed(["quay up 900m L 10 via weir"])
  expect ["mill", "fork", "weir"].map(name => survey.bags_below(name)) == [2.22, 3.33, 4.45]
}

test "a tied hundredth goes to the lower stretch, whichever way it was walked" {
  network = read_rows("A,a,b,1\nA,b,c,7")
  lines = shorthand.read("{today} {each("c up 8m L 1", "a down 8m R 1")}")
  survey = Survey.of(network, lines, Period { today })
  expect survey.tallies.map(tally => tally.bags) == [0.88, 0.12]
}

test "a tied hundredth goes to a stretch before the unplaced distance" {
  survey = surveyed(["quay up 800m L 1"])
  expect survey.bags_below("fork") == 0.38 and survey.walks[0].shares.unplaced == 0.37
}

test "bags from the distance that wasn't placed stay off every stretch" {
  survey = surveyed(["mill up 400m L 8", "nowhere up 5m L 7"])
  expect survey.bags_below("fork") == 6 and survey.tallies.sum(tally => tally.bags) == 6
  expect survey.walks.map(walk => walk.shares.unplaced) == [2, 7]
}

test "the largest distance and count of bags don't overflow" {
  survey = surveyed(["mill down 999999999m L 999999999"])
  expect survey.bags_below("mill") == 200 and survey.walks[0].shares.unplaced == 999_999_799
}

// A survey of a period that starts on 2026-12-01.
fn season(log: Str) -> Survey {
  since = time.Date { year: 2026, month: 12, day: 1 }
  Survey.of(river(), shorthand.read(log), Period { since, today })
}

test "a walk before the period adds no bags and no cover, and one on its first day does" {
  survey = season("2026-12-01 mill up 50m L 3\n2026-11-30 mill up 200m L 4\n2026-12-02 x up 1m L 5")
  expect survey.bags_below("fork") == 3 and survey.bags_left_out() == 4
  expect survey.covered_metres(river(), stretch_below("fork"), :right) == 50
  expect survey.walks.map(walk => walk.line_number) == [1, 3]
  expect survey.left_out.map(walk => walk.line_number) == [2]
}

test "all of an earlier walk's bags are left out, however much of it can be placed" {
  survey = season("2026-11-30 {each("mill", "nowhere")} up 400m L 999999999\n".repeat(5))
  expect survey.bags_left_out() == 4_999_999_995 and survey.walks.is_empty()
  expect survey.tallies.all(tally => tally.bags == 0)
}
