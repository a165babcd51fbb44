import ./period { Period }
import ./sample { river, today }
import ./shorthand

// The gaps on the Alder, which is 1,400 m long, with a limit of 30 days.
fn alder_gaps(log: Str, since: time.Date? = none) -> List<Text> {
  survey = Survey.of(river(), shorthand.read(log), Period { since, today })
  longest_gaps(rivers.list(river()), survey, date => is_recent(date, today, 30))
    .filter(gap => gap.river == 0)
    .map(gap => "{gap.bank.name} {gap.span.from}-{gap.span.to}")
}

test "an unvisited bank is one gap, past every landmark and fork" {
  expect alder_gaps("") == ["left 0-1400", "right 0-1400"]
}

test "a visit splits only its own bank, and the longest gap comes first" {
  expect alder_gaps("2027-01-09 mill up 100m R 0")
    == ["right 0-1400", "left 300-1400", "left 0-200"]
}

test "a visit stops counting the day after the limit" {
  expect alder_gaps("2026-12-10 source down 1400m L 0") == ["right 0-1400"]
  expect alder_gaps("2026-12-09 source down 1400m L 0") == alder_gaps("")
}

test "a visit in the future, or beyond an unresolved fork, hides nothing" {
  expect alder_gaps("2072-01-09 source down 1400m L 0") == alder_gaps("")
  expect alder_gaps("2027-01-09 quay up 1400m R 0") == ["right 0-1400", "left 500-1400"]
}

test "a walk that's left out of the period is still a visit" {
  expect alder_gaps("2026-12-10 source down 1400m L 0", since: today) == ["right 0-1400"]
  expect alder_gaps("2026-12-09 source down 1400m L 0", since: today) == alder_gaps("")
}
