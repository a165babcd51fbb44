// Follows a walk along the river from a landmark, upstream or down.
import ./network { LandmarkId, Network, StretchId, flows_to }
import ./shorthand { Distance }
import ./spans { Span }

// The span is measured from the stretch's bottom, whichever way it was walked.
pub data Piece { stretch: StretchId, span: Span }

// Why a walk couldn't be followed past a landmark.
pub type Obstacle = end_of_map | no_evidence | conflicting_evidence
pub data Stop { at: LandmarkId, obstacle: Obstacle }

// The pieces are listed from the lowest to the highest, whichever way they were walked.
pub data Route { pieces: List<Piece>, stop: Stop? = none }

pub spec fn length_of(pieces: [Piece]) -> Int {
  pieces.sum(piece => piece.span.to - piece.span.from)
}

pub spec fn is_on_map(network: Network, piece: Piece) -> Bool {
  Int(piece.stretch) < network.stretches.size
    and piece.span.to <= network.stretches[piece.stretch].metres
}

spec fn leads_to_any(network: Network, branch: StretchId, via: [LandmarkId]) -> Bool {
  any landmark in via { flows_to(network, landmark, network.stretches[branch].top) }
}

// If another stretch arrives at the same landmark, `via` names something up this one, and nothing
// up the other.
pub spec fn has_evidence(network: Network, taken: StretchId, via: [LandmarkId]) -> Bool {
  every other: StretchId, stretch in network.stretches {
    if other != taken and stretch.bottom == network.stretches[taken].bottom {
      leads_to_any(network, taken, via) and not leads_to_any(network, other, via)
    }
  }
}

// The bank that lies within `metres` below a landmark. Walks in both directions are tied to this.
pub spec fn below(network: Network, from: LandmarkId, metres: Int) -> [Piece] {
  decreases Int(from)

  if metres <= 0 { return [] }
  id = network.landmarks.get(Int(from))?.outflow else return []
  stretch = network.stretches[id]
  span = Span { from: max(stretch.metres - metres, 0), to: stretch.metres }
  below(network, stretch.bottom, metres - stretch.metres) + [Piece { stretch: id, span }]
}

// The landmark at the top of these pieces, if the last one reaches it.
pub spec fn landmark_reached(network: Network, pieces: [Piece]) -> LandmarkId? {
  last = try pieces.last()
  stretch = try network.stretches.get(Int(last.stretch))
  if last.span.to == stretch.metres { stretch.top } else { none }
}

// Where a walk up these pieces has got to, if it walked the last one to its top.
pub spec fn end_of_climb(network: Network, start: LandmarkId, pieces: [Piece]) -> LandmarkId? {
  if pieces.is_empty() { start } else { landmark_reached(network, pieces) }
}

// The pieces go up from `start` without a break. Each begins at the landmark that the ones before
// it reached, so only the last can end between landmarks.
pub spec fn climbs_from(network: Network, start: LandmarkId, pieces: [Piece]) -> Bool {
  every at, piece in pieces {
    is_on_map(network, piece)
      and piece.span.from == 0
      and end_of_climb(network, start, pieces[..at]) == network.stretches[piece.stretch].bottom
  }
}

// The pieces before the last are the bank that lies below the last one's stretch.
pub spec fn leads_back_down(network: Network, pieces: [Piece]) -> Bool {
  last = pieces.last() else return true
  stretch = network.stretches.get(Int(last.stretch)) else return false
  lower = pieces[..pieces.size - 1]
  lower == below(network, stretch.bottom, length_of(lower))
}

// No stretch that arrives at the landmark may be taken.
pub spec fn is_impasse(network: Network, at: LandmarkId, via: [LandmarkId]) -> Bool {
  every branch: StretchId, stretch in network.stretches {
    if stretch.bottom == at { not has_evidence(network, branch, via) }
  }
}

// A branch's name, its size and whether the distance would fit are not evidence.
fn choose_branch(network: Network, at: LandmarkId, via: [LandmarkId]) -> StretchId {
  require Int(at) < network.landmarks.size
  claim if succeeds {
    network.landmarks[at].inflows.has(result) and has_evidence(network, result, via)
  }

  claim if fails { is_impasse(network, at, via) }

  branches = network.landmarks[at].inflows
  if branches.is_empty() { fail Obstacle.end_of_map }
  if branches is [only] { return only }
  shown = branches.filter(
    branch => via.any(landmark => network.is_at_or_above(landmark, network.stretches[branch].top))
  )
  match shown {
    [] => fail Obstacle.no_evidence
    [branch] => branch
    else => fail Obstacle.conflicting_evidence
  }
}

pub fn upstream(network: Network, start: LandmarkId, metres: Distance, via: [LandmarkId]) -> Route {
  require Int(start) < network.landmarks.size
  claim every piece in result.pieces {
    is_on_map(network, piece) and has_evidence(network, piece.stretch, via)
  }

  claim length_of(result.pieces) <= metres
    and (result.stop is none) == (length_of(result.pieces) == metres)
  claim if landmark_reached(network, result.pieces) is some(end) {
    result.pieces == below(network, end, length_of(result.pieces))
  }

  claim climbs_from(network, start, result.pieces)
  claim leads_back_down(network, result.pieces)

  // It's only cut short where there's no way on that the evidence allows.
  claim if result.stop is some(stop) {
    end_of_climb(network, start, result.pieces) == stop.at and is_impasse(network, stop.at, via)
  }

  var pieces = List<Piece>(), at = start, remaining: Int = metres
  while remaining > 0 {
    // The pieces so far join the start to `at`.
    invariant climbs_from(network, start, pieces) and leads_back_down(network, pieces)
    invariant if remaining > 0 { end_of_climb(network, start, pieces) == at }
    invariant length_of(pieces) + remaining == metres and remaining <= metres

    // They are also what a walk back down from `at` would cover.
    invariant if remaining > 0 or landmark_reached(network, pieces) is not none {
      pieces == below(network, at, metres - remaining)
    }

    id = choose_branch(network, at, via) catch obstacle {
      return Route { pieces, stop: Stop { at, obstacle } }
    }

    stretch = network.stretches[id]
    walked = min(remaining, stretch.metres)
    pieces.push(Piece { stretch: id, span: Span { from: 0, to: walked } })
    remaining -= walked
    at = stretch.top
  }

  Route { pieces }
}

pub fn downstream(network: Network, start: LandmarkId, metres: Distance) -> Route {
  require Int(start) < network.landmarks.size
  claim every piece in result.pieces { is_on_map(network, piece) }
  claim length_of(result.pieces) <= metres
    and (result.stop is none) == (length_of(result.pieces) == metres)
  claim result.pieces == below(network, start, metres)

  var pieces = List<Piece>(), at = start, remaining: Int = metres
  while remaining > 0 {
    invariant length_of(pieces) + remaining == metres
    invariant below(network, at, remaining) + pieces.reversed() == below(network, start, metres)

    id = network.landmarks[at].outflow
      else return Route { pieces: pieces.reversed(), stop: Stop { at, obstacle: :end_of_map } }
    stretch = network.stretches[id]
    walked = min(remaining, stretch.metres)
    pieces.push(Piece {
      stretch: id,
      span: Span { from: stretch.metres - walked, to: stretch.metres },
    })

    remaining -= walked
    at = stretch.bottom
  }

  Route { pieces: pieces.reversed() }
}
