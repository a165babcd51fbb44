// Turns an entry's words into a bank and a route, or says what's wrong with them.
import time
import ./network { LandmarkId, Network, StretchId, flows_to }
import ./points { Point }
import ./routes {
  Piece, Stop, below, climbs_from, end_of_climb, has_evidence, is_impasse, is_on_map, length_of,
  point_above, point_below,
}
import ./shorthand { Entry, Hand, Heading, Offset }
import ./spans { Span }

// As on any river, the banks are named looking downstream.
pub type Bank = left | right

table bank_of(heading: Heading, hand: Hand) -> Bank {
  :down | :left  => :left
  :down | :right => :right
  :up   | :left  => :right
  :up   | :right => :left
}

// Why a walk isn't wholly placed. Only one that was `stopped` can be partly placed.
pub type Snag =
  | in_future
  | unknown_landmark(Text)
  | start_not_found(Stop)
  | off_route(Text)
  | stopped(Stop)

pub data Placement { bank: Bank, pieces: List<Piece>, snag: Snag? }

// Whether the walk was placed on that metre of that bank.
pub spec fn Placement.covers(self, stretch: StretchId, bank: Bank, metre: Int) -> Bool {
  @bank == bank and any piece in @pieces {
    piece.stretch == stretch and piece.span.from <= metre < piece.span.to
  }
}

fn find_landmark(network: Network, name: Str) -> LandmarkId {
  network.find(name) else fail Snag.unknown_landmark(name)
}

pub spec fn mentioned(network: Network, names: [Text]) -> [LandmarkId] {
  names.filter_map(name => network.find(name))
}

fn find_landmarks(network: Network, names: [Text]) -> List<LandmarkId> {
  claim succeeds == every name in names { network.find(name) is not none }
  claim if succeeds {
    result == mentioned(network, names)
      and result.size == names.size
      and every at, name in names { network.find(name) == result[at] }
  }

  names.map(name => find_landmark(network, name))
}

// Where the walk begins, if that can be found.
pub spec fn start_of(network: Network, entry: Entry) -> Point? {
  origin = Point { landmark: try network.find(entry.start) }
  offset = entry.offset else return origin
  match offset.direction {
    :above => point_above(network, origin, offset.metres, mentioned(network, entry.via))
    :below => point_below(network, origin, offset.metres)
  }
}

// Whether the entry may name this landmark, if it starts at `start`, measured from `origin`.
spec fn is_on_way(
  network: Network,
  entry: Entry,
  origin: LandmarkId,
  start: Point,
  landmark: LandmarkId,
) -> Bool {
  is_upstream = flows_to(network, landmark, start.landmark)
  is_downstream = start == Point { landmark }
    or (landmark != start.landmark and flows_to(network, start.landmark, landmark))
  is_ahead = if entry.heading is :up { is_upstream } else { is_downstream }
  offset = entry.offset else return is_ahead
  is_ahead or match offset.direction {
    :below => is_upstream and flows_to(network, origin, landmark)
    :above => (is_downstream and flows_to(network, landmark, origin))
      or (is_upstream and any piece in below(network, start, offset.metres) {
        is_fork_below(network, piece.stretch)
      })
  }
}

spec fn is_fork_below(network: Network, id: StretchId) -> Bool {
  network.stretches.get(Int(id)) is some(stretch)
    and network.landmarks[stretch.bottom].inflows.size > 1
}

// The entry's start can be found, and every landmark that it mentions is on the map and on its way.
spec fn fits_map(network: Network, entry: Entry) -> Bool {
  network.find(entry.start) is some(origin)
    and start_of(network, entry) is some(start)
    and every name in entry.via {
      network.find(name) is some(landmark) and is_on_way(network, entry, origin, start, landmark)
    }
}

// The entry contradicts neither the calendar nor the map.
pub spec fn is_plausible(network: Network, entry: Entry, today: time.Date) -> Bool {
  entry.date <= today and fits_map(network, entry)
}

// Where a walk begins. `origin` is the landmark that the entry names as its start or measures it
// from, and `took_branch` says whether measuring went up a branch of a fork.
data Start { point: Point, origin: LandmarkId, took_branch: Bool = false }

spec fn Start.is_right_about_forks(self, network: Network, offset: Offset?) -> Bool {
  @took_branch
    == (offset is some(measured)
      and measured.direction is :above
      and any piece in below(network, @point, measured.metres) {
        is_fork_below(network, piece.stretch)
      })
}

// Whether the landmark is at the point, or lies that way from it.
fn is_ahead(network: Network, from: Point, heading: Heading, landmark: LandmarkId) -> Bool {
  match heading {
    :up => network.is_at_or_above(landmark, from.landmark)
    :down => network.is_at_or_above(from.landmark, landmark)
      and (landmark != from.landmark or from.metres_below == 0)
  }
}

// The rule for `via`, from either kind of start. A landmark has to be ahead of the walker, or on
// the way that was measured. Any other means that something in the entry is wrong. It may be the
// start or the heading, so none of the walk can be trusted.
fn Start.allows_via(self, network: Network, entry: Entry, landmark: LandmarkId) -> Bool {
  proved require @is_right_about_forks(network, entry.offset)
  claim result == is_on_way(network, entry, @origin, @point, landmark)

  if is_ahead(network, @point, entry.heading, landmark) { return true }
  offset = entry.offset else return false

  // Someone who walks down a branch may have to name a landmark behind them to say which it is.
  if @took_branch and is_ahead(network, @point, :up, landmark) { return true }
  match offset.direction {
    :above =>
      is_ahead(network, @point, :down, landmark) and network.is_at_or_above(landmark, @origin)
    :below => is_ahead(network, @point, :up, landmark) and network.is_at_or_above(@origin, landmark)
  }
}

fn measure_start(network: Network, origin: LandmarkId, offset: Offset, via: [LandmarkId]) -> Start {
  proved require Int(origin) < network.landmarks.size

  spec from = Point { landmark: origin }
  spec found = match offset.direction {
    :above => point_above(network, from, offset.metres, via)
    :below => point_below(network, from, offset.metres)
  }

  claim if succeeds { found == result.point and result.origin == origin } else { found is none }
  claim if succeeds and offset.direction is :above {
    point_below(network, result.point, offset.metres) == from
      and every piece in below(network, result.point, offset.metres) {
        has_evidence(network, piece.stretch, via)
      }
  }

  claim if succeeds { result.is_right_about_forks(network, offset) }

  way = match offset.direction {
    :above => routes.upstream(network, Point { landmark: origin }, offset.metres, via)
    :below => routes.downstream(network, Point { landmark: origin }, offset.metres)
  }

  if way.stop is some(stop) { fail Snag.start_not_found(stop) }
  took_branch =
    offset.direction is :above and way.pieces.any(piece => routes.is_branch(network, piece.stretch))
  Start { point: way.end, origin, took_branch }
}

// Reports the first `via` that's either unknown or off the way.
fn look_up_from_landmark(
  network: Network,
  entry: Entry,
  origin: LandmarkId,
) -> (Point, List<LandmarkId>) {
  proved require network.find(entry.start) == origin and entry.offset is none
  claim if succeeds {
    start_of(network, entry) == result.0 and result.1 == mentioned(network, entry.via)
  }

  claim succeeds == fits_map(network, entry)

  start = Start { point: Point { landmark: origin }, origin }
  var via = List<LandmarkId>()
  for name in entry.via {
    landmark = find_landmark(network, name)
    if not start.allows_via(network, entry, landmark) { fail Snag.off_route(name) }
    via.push(landmark)
  }

  (start.point, via)
}

// Reports any unknown `via`, then a start that can't be found, and only then a `via` off the way.
fn look_up_measured(
  network: Network,
  entry: Entry,
  origin: LandmarkId,
  offset: Offset,
) -> (Point, List<LandmarkId>) {
  proved require network.find(entry.start) == origin and entry.offset == offset
  claim if succeeds {
    start_of(network, entry) == result.0 and result.1 == mentioned(network, entry.via)
  }

  claim if succeeds and offset.direction is :above {
    point_below(network, result.0, offset.metres) == Point { landmark: origin }
      and every piece in below(network, result.0, offset.metres) {
        has_evidence(network, piece.stretch, result.1)
      }
  }

  claim succeeds == fits_map(network, entry)

  via = find_landmarks(network, entry.via)
  start = measure_start(network, origin, offset, via)
  for at, landmark in via {
    if not start.allows_via(network, entry, landmark) { fail Snag.off_route(entry.via[at]) }
  }

  (start.point, via)
}

// Returns where the walk starts, and the landmarks that it mentions.
fn look_up(network: Network, entry: Entry, today: time.Date) -> (Point, List<LandmarkId>) {
  claim if succeeds {
    start_of(network, entry) == result.0 and result.1 == mentioned(network, entry.via)
  }

  claim succeeds == is_plausible(network, entry, today)

  // A mistyped year would otherwise keep its bank from ever being overdue.
  if entry.date > today { fail Snag.in_future }
  origin = find_landmark(network, entry.start)

  // These two give their reasons in different orders on purpose, and NOTES.md has both as rules.
  // Measuring needs every `via` as evidence, so it has to find them all before it can judge one.
  match entry.offset {
    none => look_up_from_landmark(network, entry, origin)
    some(offset) => look_up_measured(network, entry, origin, offset)
  }
}

pub fn place(network: Network, entry: Entry, today: time.Date) -> Placement {
  claim result.bank == bank_of(entry.heading, entry.hand)
  claim (result.bank is :left) == ((entry.hand is :left) == (entry.heading is :down))
  claim every piece in result.pieces { is_on_map(network, piece) }

  // No part of a walk is dropped without a reason, and none is added.
  claim length_of(result.pieces) <= entry.metres
  claim (result.snag is none) == (length_of(result.pieces) == entry.metres)

  // Going up, a branch is only taken if a landmark in the entry shows it, or the measured start
  // is already on it.
  claim if entry.heading is :up {
    every piece in result.pieces {
      has_evidence(network, piece.stretch, mentioned(network, entry.via))
        or (entry.offset is not none and piece.span.from > 0)
    }
  }

  // A measured start is just that far along the river from its landmark, and measuring never goes
  // up from a fork without evidence.
  claim if not result.pieces.is_empty() and entry.offset is some(offset) {
    network.find(entry.start) is some(landmark)
      and start_of(network, entry) is some(start)
      and match offset.direction {
        :below => point_below(network, Point { landmark }, offset.metres) == start
        :above => point_below(network, start, offset.metres) == Point { landmark }
          and every piece in below(network, start, offset.metres) {
            has_evidence(network, piece.stretch, mentioned(network, entry.via))
          }
      }
  }

  // A plausible walk is followed from its own start for as far as it can be, and no other is.
  claim if not is_plausible(network, entry, today) { result.pieces.is_empty() }
  claim if is_plausible(network, entry, today) and start_of(network, entry) is some(start) {
    match entry.heading {
      :down => result.pieces == below(network, start, entry.metres)
      :up => climbs_from(network, start, result.pieces)
        and end_of_climb(network, start, result.pieces) is some(end)
        and result.pieces == below(network, end, length_of(result.pieces))
        and point_above(network, start, entry.metres, mentioned(network, entry.via))
          == (if result.snag is none { end } else { none })
        and if result.snag is not none {
          end.metres_below == 0 and is_impasse(network, end.landmark, mentioned(network, entry.via))
        }
    }
  }

  bank = bank_of(entry.heading, entry.hand)
  (start, via) = look_up(network, entry, today) catch snag {
    return Placement { bank, pieces: [], snag }
  }

  route = match entry.heading {
    :up => routes.upstream(network, start, entry.metres, via)
    :down => routes.downstream(network, start, entry.metres)
  }

  Placement { bank, pieces: route.pieces, snag: route.stop.map(stop => Snag.stopped(stop)) }
}

// Someone who walks up to any point, and someone who walks back from it with the river on their
// other side, are placed on the same bank of the same stretches.
pub proof fn opposite_walks_match(network: Network, there: Entry, back: Entry, today: time.Date) {
  require there.heading is :up, back.heading is :down
  require back.metres == there.metres, back.hand != there.hand

  claim if place(network, there, today) returns up and place(network, back, today) returns down {
    up.bank == down.bank
      and if up.snag is none
          and not down.pieces.is_empty()
          and start_of(network, there) is some(start)
          and end_of_climb(network, start, up.pieces) == start_of(network, back) {
            up.pieces == down.pieces
          }
  }
}

// Two walks that go the same way between the same two points are placed alike, whichever landmarks
// their starts were measured from.
pub proof fn measured_walks_match(network: Network, one: Entry, other: Entry, today: time.Date) {
  require one.heading == other.heading, one.metres == other.metres, one.hand == other.hand

  claim if place(network, one, today) returns first
      and place(network, other, today) returns second
      and is_plausible(network, one, today)
      and is_plausible(network, other, today)
      and start_of(network, one) is some(start)
      and start_of(network, other) == start {
    first.bank == second.bank
      and if one.heading is :down
          or (first.snag is none
            and second.snag is none
            and end_of_climb(network, start, first.pieces)
              == end_of_climb(network, start, second.pieces)) {
                first.pieces == second.pieces
              }
  }
}

// Someone who turns back between two landmarks is placed just where someone who comes down to their
// start from the upper landmark is, but for the part of that last stretch that they didn't reach.
pub proof fn short_walks_match(network: Network, there: Entry, back: Entry, today: time.Date) {
  require there.heading is :up, back.heading is :down

  claim if place(network, there, today) returns Placement { pieces: up, .. }
      and place(network, back, today) returns Placement { pieces: down, .. }
      and up.last() is some(last)
      and network.stretches.get(Int(last.stretch)) is some(stretch)
      and is_plausible(network, back, today)
      and start_of(network, back) == Point { landmark: stretch.top }
      and back.metres == length_of(up) + stretch.metres - last.span.to {
    (last.span.from == 0 or there.offset is not none)
      and down
        == up[..up.size - 1] + [Piece { ..last, span: Span { ..last.span, to: stretch.metres } }]
  }
}
