import ./sample { landmark, river }

// Names each stretch by the landmark at its top.
fn Route.summary(self) -> Text {
  alder = river()
  var parts = @pieces.map(piece => {
    top = alder.landmarks[alder.stretches[piece.stretch].top].name
    "{top} {piece.span.from}-{piece.span.to}"
  })

  if @stop is some(stop) {
    parts.push("{stop.obstacle.name} at {alder.landmarks[stop.at].name}")
  }

  parts.join(", ")
}

fn point(name: Str, metres_below: Int = 0) -> Point {
  Point { landmark: landmark(name), metres_below }
}

fn up(start: Str, metres: Distance, via: Str = "", metres_below: Int = 0) -> Text {
  evidence = via.words().map(name => landmark(name))
  upstream(river(), point(start, metres_below), metres, evidence).summary()
}

fn down(start: Str, metres: Distance, metres_below: Int = 0) -> Text {
  downstream(river(), point(start, metres_below), metres).summary()
}

test "a walk that doesn't go up through a fork needs no evidence" {
  expect up("quay", 250) == "mill 0-200, fork 0-50"
  expect up("mill", 300) == "fork 0-300"
  expect down("pipe", 160) == "fork 290-300, pool 0-100, pipe 0-50"
}

test "a landmark chooses its branch, whether or not it was reached" {
  expect up("mill", 310, via: "source") == "fork 0-300, weir 0-10"
  expect up("mill", 420, via: "pipe") == "fork 0-300, pool 0-100, pipe 0-20"
  expect up("mill", 400, via: "pipe spring") == "fork 0-300, pool 0-100"
}

test "a walk stops at a fork that its landmarks don't settle" {
  expect up("mill", 301) == "fork 0-300, no_evidence at fork"
  expect up("fork", 1, via: "fork") == "no_evidence at fork"
  expect up("fork", 101, via: "pool") == "pool 0-100, no_evidence at pool"
  expect up("fork", 1, via: "weir pool") == "conflicting_evidence at fork"
}

test "a distance that fits only one branch isn't evidence" {
  expect up("pool", 250) == "no_evidence at pool"
}

test "a walk stops where the map does" {
  expect up("weir", 501) == "source 0-500, end_of_map at source"
  expect down("mill", 201) == "mill 0-200, end_of_map at quay"
  expect down("quay", 1) == "end_of_map at quay"
}

test "a walk can start partway along a stretch" {
  expect down("pool", 20, metres_below: 30) == "pool 50-70"
  expect down("pool", 80, metres_below: 30) == "fork 290-300, pool 0-70"
  expect up("mill", 40, metres_below: 30) == "mill 170-200, fork 0-10"
}

test "a walk that starts on a branch needs evidence only for the next fork" {
  expect up("pool", 20, metres_below: 30) == "pool 70-90"
  expect up("pool", 31, metres_below: 30) == "pool 70-100, no_evidence at pool"
  expect up("pool", 31, via: "pipe", metres_below: 30) == "pool 70-100, pipe 0-1"
}

test "a route ends at the same point, whichever way it came" {
  (height, end) = each((299, point("fork", 1)), (300, point("fork")), (301, point("pool", 99)))
  expect upstream(river(), point("mill"), height, [landmark("pool")]).end == end
  expect downstream(river(), point("pool"), 400 - height).end == end
}
