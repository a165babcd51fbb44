fn span(from: Int, to: Int) -> Span { Span { from, to } }

test "spans that overlap, nest, repeat or touch count once" {
  spans = [span(50, 60), span(10, 30), span(12, 15), span(20, 40), span(50, 60), span(60, 70)]
  expect gaps(spans, 100) == [span(0, 10), span(40, 50), span(70, 100)]
  expect covered_metres(spans, 100) == 50
}

test "a bank can be all gap, or have none" {
  expect gaps([], 100) == [span(0, 100)] and covered_metres([], 100) == 0
  expect gaps([span(0, 100)], 100) == [] and covered_metres([span(0, 100)], 100) == 100
}
