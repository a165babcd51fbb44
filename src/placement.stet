// Turns an entry's words into a bank and a route, or says what's wrong with them.
import time
import ./network { LandmarkId, Network, StretchId, flows_to }
import ./routes {
  Piece, Point, Stop, below, climbs_from, end_of_climb, has_evidence, is_impasse, is_on_map,
  length_of,
}
import ./shorthand { Entry, Hand, Heading }
import ./spans { Span }

// As on any river, the banks are named looking downstream.
pub type Bank = left | right

table bank_of(heading: Heading, hand: Hand) -> Bank {
  :down | :left  => :left
  :down | :right => :right
  :up   | :left  => :right
  :up   | :right => :left
}

// Why a walk isn't wholly placed. Only one that was `stopped` can be partly placed.
pub type Snag = in_future | unknown_landmark(Text) | off_route(Text) | stopped(Stop)

pub data Placement { bank: Bank, pieces: List<Piece>, snag: Snag? }

// Whether the walk was placed on that metre of that bank.
pub spec fn Placement.covers(self, stretch: StretchId, bank: Bank, metre: Int) -> Bool {
  @bank == bank and any piece in @pieces {
    piece.stretch == stretch and piece.span.from <= metre < piece.span.to
  }
}

fn find_landmark(network: Network, name: Str) -> LandmarkId {
  network.find(name) else fail Snag.unknown_landmark(name)
}

// Every landmark that the entry mentions is on the map, and is at `start` or ahead of it.
spec fn mentions_are_ahead(network: Network, entry: Entry, start: LandmarkId) -> Bool {
  every name in entry.via {
    network.find(name) is some(landmark) and match entry.heading {
      :up => flows_to(network, landmark, start)
      :down => flows_to(network, start, landmark)
    }
  }
}

// The entry contradicts neither the calendar nor the map.
pub spec fn is_plausible(network: Network, entry: Entry, today: time.Date) -> Bool {
  entry.date <= today
    and network.find(entry.start) is some(start)
    and mentions_are_ahead(network, entry, start)
}

// A landmark that isn't ahead of the walker means that something in the entry is wrong. It may be
// the start or the heading, so none of the walk can be trusted.
fn landmarks_ahead(network: Network, entry: Entry, start: LandmarkId) -> List<LandmarkId> {
  claim if succeeds { result == mentioned(network, entry.via) }
  claim succeeds == mentions_are_ahead(network, entry, start)

  var ahead = List<LandmarkId>()
  for name in entry.via {
    landmark = find_landmark(network, name)
    is_ahead = match entry.heading {
      :up => network.is_at_or_above(landmark, start)
      :down => network.is_at_or_above(start, landmark)
    }

    if not is_ahead { fail Snag.off_route(name) }
    ahead.push(landmark)
  }

  ahead
}

spec fn mentioned(network: Network, names: [Text]) -> [LandmarkId] {
  names.filter_map(name => network.find(name))
}

// Returns where the walk starts, and the landmarks that it mentions.
fn look_up(network: Network, entry: Entry, today: time.Date) -> (LandmarkId, List<LandmarkId>) {
  claim if succeeds {
    network.find(entry.start) == result.0 and result.1 == mentioned(network, entry.via)
  }

  claim succeeds == is_plausible(network, entry, today)

  // A mistyped year would otherwise keep its bank from ever being overdue.
  if entry.date > today { fail Snag.in_future }
  start = find_landmark(network, entry.start)
  (start, landmarks_ahead(network, entry, start))
}

pub fn place(network: Network, entry: Entry, today: time.Date) -> Placement {
  claim result.bank == bank_of(entry.heading, entry.hand)
  claim (result.bank is :left) == ((entry.hand is :left) == (entry.heading is :down))
  claim every piece in result.pieces { is_on_map(network, piece) }

  // No part of a walk is dropped without a reason, and none is added.
  claim length_of(result.pieces) <= entry.metres
  claim (result.snag is none) == (length_of(result.pieces) == entry.metres)

  // Going up, a branch is only taken if a landmark in the entry shows it.
  claim if entry.heading is :up {
    every piece in result.pieces {
      has_evidence(network, piece.stretch, mentioned(network, entry.via))
    }
  }

  // A plausible walk is followed from its own start for as far as it can be, and no other is.
  claim if not is_plausible(network, entry, today) { result.pieces.is_empty() }
  claim if is_plausible(network, entry, today) and network.find(entry.start) is some(landmark) {
    match entry.heading {
      :down => result.pieces == below(network, Point { landmark }, entry.metres)
      :up => climbs_from(network, Point { landmark }, result.pieces)
        and end_of_climb(network, Point { landmark }, result.pieces) is some(end)
        and result.pieces == below(network, end, length_of(result.pieces))
        and if result.snag is not none {
          end.metres_below == 0 and is_impasse(network, end.landmark, mentioned(network, entry.via))
        }
    }
  }

  bank = bank_of(entry.heading, entry.hand)
  (landmark, via) = look_up(network, entry, today) catch snag {
    return Placement { bank, pieces: [], snag }
  }

  start = Point { landmark }
  route = match entry.heading {
    :up => routes.upstream(network, start, entry.metres, via)
    :down => routes.downstream(network, start, entry.metres)
  }

  Placement { bank, pieces: route.pieces, snag: route.stop.map(stop => Snag.stopped(stop)) }
}

// Someone who walks up to a landmark, and someone who walks back from it with the river on their
// other side, are placed on the same bank of the same stretches.
pub proof fn opposite_walks_match(network: Network, there: Entry, back: Entry, today: time.Date) {
  require there.heading is :up, back.heading is :down
  require back.metres == there.metres, back.hand != there.hand

  spec up = place(network, there, today)
  spec down = place(network, back, today)

  claim up.bank == down.bank
  claim if up.snag is none
      and not down.pieces.is_empty()
      and network.find(there.start) is some(start)
      and network.find(back.start) is some(end)
      and end_of_climb(network, Point { landmark: start }, up.pieces) == Point { landmark: end } {
    up.pieces == down.pieces
  }
}

// Someone who turns back between two landmarks is placed just where someone who comes down to their
// start from the upper landmark is, but for the part of that last stretch that they didn't reach.
pub proof fn short_walks_match(network: Network, there: Entry, back: Entry, today: time.Date) {
  require there.heading is :up, back.heading is :down

  spec up = place(network, there, today).pieces
  spec down = place(network, back, today).pieces

  claim if up.last() is some(last)
      and network.stretches.get(Int(last.stretch)) is some(stretch)
      and is_plausible(network, back, today)
      and network.find(back.start) == stretch.top
      and back.metres == length_of(up) + stretch.metres - last.span.to {
    last.span.from == 0
      and down == up[..up.size - 1] + [Piece { ..last, span: Span { from: 0, to: stretch.metres } }]
  }
}
