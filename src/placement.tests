import ./sample { landmark, river, stretch_below, today }

fn placed(walk: Str, date: Str = "2027-01-09") -> Placement {
  place(river(), shorthand.read("{date} {walk}")[0].entry() else panic("unreadable"), today)
}

test "banks are named looking downstream" {
  expect placed("mill down 10m L 0").bank == :left and placed("mill down 10m R 0").bank == :right
  expect placed("mill up 10m L 0").bank == :right and placed("mill up 10m R 0").bank == :left
}

test "the same bank, walked in opposite directions, is the same placement" {
  there = placed("Quay up 850m L 3 via SPRING")
  expect there.pieces.size == 4 and there.snag is none
  expect there == placed("spring down 0.85km R 3 via mill")
}

test "an entry that contradicts the map or the calendar isn't placed at all" {
  (placement, snag) = each(
    (placed("mill up 10m L 1", date: "2027-01-10"), Snag.in_future),
    (placed("mall up 10m L 1"), Snag.unknown_landmark("mall")),
    (placed("mill up 10m L 1 via weir wier"), Snag.unknown_landmark("wier")),
    (placed("mill up 10m L 1 via quay"), Snag.off_route("quay")),
    (placed("pool up 10m L 1 via source"), Snag.off_route("source")),
    (placed("weir down 10m L 1 via pool"), Snag.off_route("pool")),
  )
  expect placement.pieces == [] and placement.snag == snag
}

test "the certain part of a walk is placed, up to the fork" {
  placement = placed("mill up 500m L 1")
  expect placement.pieces.map(piece => piece.span.metres()) == [300]
  expect placement.snag == :stopped(Stop { at: landmark("fork"), obstacle: :no_evidence })
}

test "a walk that turns back between landmarks lies on the walk down from the upper one" {
  there = placed("quay up 550m L 3 via spring")
  back = placed("pool down 600m R 3")
  expect there.bank == back.bank and there.pieces[..2] == back.pieces[..2]
  expect there.pieces[2..] == [Piece { ..back.pieces[2], span: Span { from: 0, to: 50 } }]
}

test "a walk may name its own start, which shows no branch" {
  expect placed("mill down 10m L 1 via mill") == placed("mill down 10m L 1")
  expect placed("fork up 10m L 1 via fork") == placed("fork up 10m L 1")
}

test "a measured start gives the same placement, whichever landmark it's measured from" {
  walk = each(
    "60m above fork down 100m L 1 via pool",
    "560m above quay down 100m L 1 via spring mill",
    "40m below pool down 100m L 1",
    "90m below pipe down 100m L 1 via pipe quay",
    "260m above mill up 100m R 1 via pool",
    "440m below weir up 100m R 1 via pipe",
    "140m below pool up 100m R 1 via pool",
  )
  expect placed(walk) == Placement {
    bank: :left,
    pieces: [
      Piece { stretch: stretch_below("fork"), span: Span { from: 260, to: 300 } },
      Piece { stretch: stretch_below("pool"), span: Span { from: 0, to: 60 } },
    ],
    snag: none,
  }
}

test "a start that's measured exactly to a fork is on no branch" {
  start = each("100m below pool", "300m above mill")
  via = each("", "via weir", "via pool")
  expect placed("{start} up 10m L 1 {via}") == placed("fork up 10m L 1 {via}")
}

test "a landmark behind the walker may be named only if it was measured past, or shows a branch" {
  expect placed("10m above fork down 5m L 1 via source").snag is none
  expect placed("10m below weir down 5m L 1 via source").snag == :off_route("source")
  expect placed("10m above weir down 5m L 1 via source").snag == :off_route("source")
  expect placed("300m above mill down 5m L 1 via source").snag == :off_route("source")
  expect placed("10m below weir up 5m L 1 via fork").snag == :off_route("fork")
}

test "an unknown via is reported first from a measured start, and in its turn from a landmark" {
  no_start = Snag.start_not_found(Stop { at: landmark("fork"), obstacle: :no_evidence })
  expect placed("301m above mill up 5m L 1 via quay wier", "2027-01-10").snag == :in_future
  expect placed("301m above mill up 5m L 1 via quay wier").snag == :unknown_landmark("wier")
  expect placed("301m above mill up 5m L 1 via quay").snag == no_start
  expect placed("300m above mill up 5m L 1 via quay").snag == :off_route("quay")
  expect placed("mill up 5m L 1 via quay wier").snag == :off_route("quay")
}
