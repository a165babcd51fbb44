import ./sample { landmark, river }

// Names each stretch by the landmark at its top.
fn Route.summary(self) -> Text {
  alder = river()
  var parts = @pieces.map(piece => {
    top = alder.landmarks[alder.stretches[piece.stretch].top].name
    "{top} {piece.span.from}-{piece.span.to}"
  })

  if @stop is some(stop) {
    parts.push("{stop.obstacle.name} at {alder.landmarks[stop.at].name}")
  }

  parts.join(", ")
}

fn up(start: Str, metres: Distance, via: Str = "") -> Text {
  upstream(river(), landmark(start), metres, via.words().map(name => landmark(name))).summary()
}

fn down(start: Str, metres: Distance) -> Text {
  downstream(river(), landmark(start), metres).summary()
}

test "a walk that doesn't go up through a fork needs no evidence" {
  expect up("quay", 250) == "mill 0-200, fork 0-50"
  expect up("mill", 300) == "fork 0-300"
  expect down("pipe", 160) == "fork 290-300, pool 0-100, pipe 0-50"
}

test "a landmark chooses its branch, whether or not it was reached" {
  expect up("mill", 310, via: "source") == "fork 0-300, weir 0-10"
  expect up("mill", 420, via: "pipe") == "fork 0-300, pool 0-100, pipe 0-20"
  expect up("mill", 400, via: "pipe spring") == "fork 0-300, pool 0-100"
}

test "a walk stops at a fork that its landmarks don't settle" {
  expect up("mill", 301) == "fork 0-300, no_evidence at fork"
  expect up("fork", 1, via: "fork") == "no_evidence at fork"
  expect up("fork", 101, via: "pool") == "pool 0-100, no_evidence at pool"
  expect up("fork", 1, via: "weir pool") == "conflicting_evidence at fork"
}

test "a distance that fits only one branch isn't evidence" {
  expect up("pool", 250) == "no_evidence at pool"
}

test "a walk stops where the map does" {
  expect up("weir", 501) == "source 0-500, end_of_map at source"
  expect down("mill", 201) == "mill 0-200, end_of_map at quay"
  expect down("quay", 1) == "end_of_map at quay"
}
