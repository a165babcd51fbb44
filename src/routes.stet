// Follows a walk along the river from any point, upstream or down.
import ./network { LandmarkId, Network, StretchId, flows_to }
import ./points { Point }
import ./shorthand { Distance }
import ./spans { Span }

// The span is measured from the stretch's bottom, whichever way it was walked.
pub data Piece { stretch: StretchId, span: Span }

// Why a walk couldn't be followed past a landmark.
pub type Obstacle = end_of_map | no_evidence | conflicting_evidence
pub data Stop { at: LandmarkId, obstacle: Obstacle }

// The pieces are listed from the lowest to the highest, whichever way they were walked.
pub data Route { pieces: List<Piece>, end: Point, stop: Stop? = none }

pub spec fn length_of(pieces: [Piece]) -> Int {
  pieces.sum(piece => piece.span.to - piece.span.from)
}

pub spec fn is_on_map(network: Network, piece: Piece) -> Bool {
  Int(piece.stretch) < network.stretches.size
    and piece.span.to <= network.stretches[piece.stretch].metres
}

spec fn leads_to_any(network: Network, branch: StretchId, via: [LandmarkId]) -> Bool {
  any landmark in via { flows_to(network, landmark, network.stretches[branch].top) }
}

// If another stretch arrives at the same landmark, `via` names something up this one, and nothing
// up the other.
pub spec fn has_evidence(network: Network, taken: StretchId, via: [LandmarkId]) -> Bool {
  Int(taken) < network.stretches.size and every other: StretchId, stretch in network.stretches {
    if other != taken and stretch.bottom == network.stretches[taken].bottom {
      leads_to_any(network, taken, via) and not leads_to_any(network, other, via)
    }
  }
}

// The bank that lies within `metres` below a point. Walks in both directions are tied to this.
pub spec fn below(network: Network, from: Point, metres: Int) -> [Piece] {
  decreases Int(from.landmark)

  if metres <= 0 or not from.is_on_map(network) { return [] }
  id = network.landmarks[from.landmark].outflow else return []
  stretch = network.stretches[id]
  height = stretch.metres - from.metres_below
  span = Span { from: max(height - metres, 0), to: height }
  below(network, Point { landmark: stretch.bottom }, metres - height)
    + [Piece { stretch: id, span }]
}

// The point that's `metres` below another, unless the map ends first.
pub spec fn point_below(network: Network, from: Point, metres: Int) -> Point? {
  claim if result is some(point) { point.is_on_map(network) }
  decreases Int(from.landmark)

  if not from.is_on_map(network) { return none }
  if metres <= 0 { return from }
  stretch = network.stretches[try network.landmarks[from.landmark].outflow]
  height = stretch.metres - from.metres_below
  if metres < height {
    return Point { ..from, metres_below: from.metres_below + metres }
  }

  point_below(network, Point { landmark: stretch.bottom }, metres - height)
}

// The point that's `metres` above another, unless the map or the evidence ends first.
pub spec fn point_above(network: Network, from: Point, metres: Int, via: [LandmarkId]) -> Point? {
  claim if result is some(point) { point.is_on_map(network) }
  decreases metres

  if not from.is_on_map(network) { return none }
  if metres <= 0 { return from }
  if metres <= from.metres_below {
    return Point { ..from, metres_below: from.metres_below - metres }
  }

  branches = network.landmarks[from.landmark].inflows
  stretch = network.stretches[try branches.first_where(id => has_evidence(network, id, via))]
  beyond = Point { landmark: stretch.top, metres_below: stretch.metres - 1 }
  point_above(network, beyond, metres - from.metres_below - 1, via)
}

// The point that's `height` metres above a stretch's bottom.
pub spec fn point_on(network: Network, id: StretchId, height: Int) -> Point? {
  stretch = try network.stretches.get(Int(id))
  if height == 0 { return Point { landmark: stretch.bottom } }
  if not (0 < height <= stretch.metres) { return none }
  Point { landmark: stretch.top, metres_below: stretch.metres - height }
}

// Where a walk up these pieces has got to.
pub spec fn end_of_climb(network: Network, start: Point, pieces: [Piece]) -> Point? {
  last = pieces.last() else return start
  point_on(network, last.stretch, last.span.to)
}

// The pieces go up from `start` without a break. Each but the first begins at the landmark that the
// ones before it reached.
pub spec fn climbs_from(network: Network, start: Point, pieces: [Piece]) -> Bool {
  every at, piece in pieces {
    is_on_map(network, piece)
      and (piece.span.from == 0 or (at == 0 and start.metres_below > 0))
      and end_of_climb(network, start, pieces[..at])
        == point_on(network, piece.stretch, piece.span.from)
  }
}

// No stretch that arrives at the landmark may be taken.
pub spec fn is_impasse(network: Network, at: LandmarkId, via: [LandmarkId]) -> Bool {
  every branch: StretchId, stretch in network.stretches {
    if stretch.bottom == at { not has_evidence(network, branch, via) }
  }
}

// Whether going up this stretch means taking a branch at a fork.
pub fn is_branch(network: Network, id: StretchId) -> Bool {
  network.landmarks[network.stretches[id].bottom].inflows.size > 1
}

// A branch's name, its size and whether the distance would fit are not evidence.
fn choose_branch(network: Network, at: LandmarkId, via: [LandmarkId]) -> StretchId {
  require Int(at) < network.landmarks.size
  claim if succeeds {
    network.landmarks[at].inflows.has(result) and has_evidence(network, result, via)
  }

  claim if fails { is_impasse(network, at, via) }

  branches = network.landmarks[at].inflows
  if branches.is_empty() { fail Obstacle.end_of_map }
  if branches is [only] { return only }
  shown = branches.filter(
    branch => via.any(landmark => network.is_at_or_above(landmark, network.stretches[branch].top))
  )
  match shown {
    [] => fail Obstacle.no_evidence
    [branch] => branch
    else => fail Obstacle.conflicting_evidence
  }
}

pub fn upstream(network: Network, start: Point, metres: Distance, via: [LandmarkId]) -> Route {
  proved require start.is_on_map(network)

  // Only a stretch that it starts partway up needs no evidence.
  claim every piece in result.pieces {
    is_on_map(network, piece) and (piece.span.from > 0 or has_evidence(network, piece.stretch, via))
  }

  claim length_of(result.pieces) <= metres
    and (result.stop is none) == (length_of(result.pieces) == metres)
  claim result.end.is_on_map(network) and end_of_climb(network, start, result.pieces) == result.end
  claim result.pieces == below(network, result.end, length_of(result.pieces))
  claim climbs_from(network, start, result.pieces)
  claim point_above(network, start, metres, via)
    == if result.stop is none { result.end } else { none }
  claim point_below(network, result.end, length_of(result.pieces)) == start

  // It's only cut short where there's no way on that the evidence allows.
  claim if result.stop is some(stop) {
    result.end == Point { landmark: stop.at } and is_impasse(network, stop.at, via)
  }

  var pieces = List<Piece>(), at = start, remaining: Int = metres
  while remaining > 0 {
    // The pieces so far join the start to `at`.
    invariant at.is_on_map(network) and end_of_climb(network, start, pieces) == at
    invariant climbs_from(network, start, pieces)
    invariant pieces.is_empty() or remaining == 0 or at.metres_below == 0
    invariant length_of(pieces) + remaining == metres and remaining <= metres

    // They are also what a walk back down from `at` would cover.
    invariant pieces == below(network, at, metres - remaining)
    invariant point_below(network, at, metres - remaining) == start
    invariant point_above(network, at, remaining, via) == point_above(network, start, metres, via)

    id = if at.metres_below > 0 {
      network.landmarks[at.landmark].outflow else panic("the point is on a stretch")
    } else {
      choose_branch(network, at.landmark, via) catch obstacle {
        return Route { pieces, end: at, stop: Stop { at: at.landmark, obstacle } }
      }
    }

    stretch = network.stretches[id]
    ahead = if at.metres_below > 0 { at.metres_below } else { Int(stretch.metres) }
    walked = min(remaining, ahead)
    from = stretch.metres - ahead
    pieces.push(Piece { stretch: id, span: Span { from, to: from + walked } })
    remaining -= walked
    at = Point { landmark: stretch.top, metres_below: ahead - walked }
  }

  Route { pieces, end: at }
}

pub fn downstream(network: Network, start: Point, metres: Distance) -> Route {
  proved require start.is_on_map(network)
  claim every piece in result.pieces { is_on_map(network, piece) }
  claim length_of(result.pieces) <= metres
    and (result.stop is none) == (length_of(result.pieces) == metres)
  claim result.pieces == below(network, start, metres)
  claim result.end.is_on_map(network)
  claim point_below(network, start, metres) == if result.stop is none { result.end } else { none }

  var pieces = List<Piece>(), at = start, remaining: Int = metres
  while remaining > 0 {
    invariant at.is_on_map(network) and length_of(pieces) + remaining == metres
    invariant below(network, at, remaining) + pieces.reversed() == below(network, start, metres)
    invariant point_below(network, at, remaining) == point_below(network, start, metres)

    id = network.landmarks[at.landmark].outflow else {
      stop = Stop { at: at.landmark, obstacle: :end_of_map }
      return Route { pieces: pieces.reversed(), end: at, stop }
    }

    stretch = network.stretches[id]
    ahead = stretch.metres - at.metres_below
    walked = min(remaining, ahead)
    pieces.push(Piece { stretch: id, span: Span { from: ahead - walked, to: ahead } })
    remaining -= walked
    at = if walked == ahead {
      Point { landmark: stretch.bottom }
    } else {
      Point { ..at, metres_below: at.metres_below + walked }
    }
  }

  Route { pieces: pieces.reversed(), end: at }
}
