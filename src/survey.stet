// Adds up a log: the bags on each stretch, and who was where on its banks.
import time
import ./network { Network, StretchId }
import ./period { Period }
import ./placement { Bank, Placement, place }
import ./routes { Piece, is_on_map, length_of }
import ./shorthand { Entry, Line }
import ./spans { Span }

// A number of bags, to the hundredth. The log's own counts are whole.
pub type Litter = Decimal(2)

pub data Visit { bank: Bank, span: Span, date: time.Date }
pub data Tally { bags: Litter = 0, visits: List<Visit> = [] }

// A walk's bags: some for each of its pieces, and the rest for the distance that wasn't placed.
pub data Shares { placed: List<Litter>, unplaced: Litter }

pub data Walk { line_number: Int, entry: Entry, placement: Placement, shares: Shares }

// A walk outside the period is left out, and adds no bags and no cover. But an earlier one is still
// a visit, or bank that was cleared just before the period would be called overdue.
pub type Survey {
  pub readonly period: Period,
  pub readonly tallies: List<Tally>,  // One for each of the network's stretches.
  pub readonly walks: List<Walk> = [],
  pub readonly left_out: List<Walk> = [],
}
  claim every walk in @walks { not is_outside(walk.entry.date, @period) }
  claim every walk in @left_out { is_outside(walk.entry.date, @period) }

  // A stretch's visits are exactly the parts of walks that were placed on it.
  claim every stretch, tally in @tallies {
    every visit: Visit {
      tally.visits.has(visit) == any walk in @all_walks() { walk.made(visit, stretch) }
    }
  }

  // Its bags are those that the period's walks give it.
  claim every stretch, tally in @tallies { tally.bags == @walks.sum(walk => walk.bags_on(stretch)) }

spec fn is_outside(date: time.Date, period: Period) -> Bool {
  period.since is some(first) and (date < first or date > period.today)
}

pub spec fn Survey.all_walks(self) -> [Walk] { @left_out + @walks }

spec fn Walk.made(self, visit: Visit, stretch: Int) -> Bool {
  visit.bank == @placement.bank and visit.date == @entry.date and any piece in @placement.pieces {
    Int(piece.stretch) == stretch and piece.span == visit.span
  }
}

spec fn Walk.is_whole_unless_snagged(self) -> Bool {
  @placement.snag is not none or length_of(@placement.pieces) == @entry.metres
}

spec fn Walk.bags_on(self, stretch: Int) -> Litter {
  share_of(stretch, @placement.pieces, @shares.placed)
}

spec fn share_of(stretch: Int, pieces: [Piece], shares: [Litter]) -> Litter {
  last = pieces.last() else return 0
  share_of(stretch, pieces[..pieces.size - 1], shares)
    + if Int(last.stretch) == stretch { shares.get(pieces.size - 1) else 0 } else { 0 }
}

// The shares are the walk's own bags, and none is unplaced unless some of the distance is. Each
// share, placed or not, is less than a hundredth of a bag from its part of the distance.
spec fn is_shared_by_distance(entry: Entry, pieces: [Piece], shares: Shares) -> Bool {
  is_whole = shares.placed.sum() + shares.unplaced == Litter(entry.bags)
    and shares.unplaced >= 0
    and (shares.unplaced == 0 or length_of(pieces) < entry.metres)

  is_whole
    and is_fair(entry, entry.metres - length_of(pieces), shares.unplaced)
    and shares.placed.size == pieces.size
    and every at, piece in pieces {
      is_fair(entry, piece.span.to - piece.span.from, shares.placed[at])
    }
}

spec fn is_fair(entry: Entry, metres: Int, share: Litter) -> Bool {
  -entry.metres < share.units * entry.metres - 100 * entry.bags * metres < entry.metres
}

// Shares the bags by distance. The pieces are in the same order whichever way they were walked,
// so an odd hundredth lands on the same stretch too.
fn share_bags(entry: Entry, pieces: [Piece]) -> Shares {
  proved require length_of(pieces) <= entry.metres
  claim is_shared_by_distance(entry, pieces, result)

  // No walk takes bags off a stretch.
  claim every bags in result.placed { bags >= 0 }

  lengths = pieces.map(piece => piece.span.metres())
  var placed = Litter(entry.bags).split_by_weights(lengths + [entry.metres - lengths.sum()])
    else panic("a walk has some length")
  unplaced = placed.pop() else panic("each length has a share")
  Shares { placed, unplaced }
}

pub fn Survey.bags_left_out(self) -> Int {
  claim 100 * result == @left_out.sum(walk => Litter(walk.entry.bags)).units

  @left_out.sum(walk => walk.entry.bags)
}

spec fn Survey.bags(self) -> Litter {
  @tallies.sum(tally => tally.bags)
    + @walks.sum(walk => walk.shares.unplaced)
    + @left_out.sum(walk => Litter(walk.entry.bags))
}

fn add_visits(edit tallies: [Tally], walk: Walk) {
  claim tallies.sum(tally => tally.bags) == (old tallies).sum(tally => tally.bags)
  claim every stretch, tally in tallies { tally.bags == (old tallies)[stretch].bags }
  claim every stretch, tally in tallies {
    every visit: Visit {
      tally.visits.has(visit)
        == ((old tallies)[stretch].visits.has(visit) or walk.made(visit, stretch))
    }
  }

  for at, piece in walk.placement.pieces {
    invariant every stretch, tally in tallies {
      every visit: Visit {
        tally.visits.has(visit)
          == ((old tallies)[stretch].visits.has(visit)
            or (visit.bank == walk.placement.bank
              and visit.date == walk.entry.date
              and any done in walk.placement.pieces[..at] {
                Int(done.stretch) == stretch and done.span == visit.span
              }))
      }
    }

    visit = Visit { bank: walk.placement.bank, span: piece.span, date: walk.entry.date }
    tallies[Int(piece.stretch)].visits.push(visit)
  }
}

fn add_bags(edit tallies: [Tally], walk: Walk) {
  proved require walk.shares.placed.size == walk.placement.pieces.size
  claim tallies.sum(tally => tally.bags)
    == (old tallies).sum(tally => tally.bags) + walk.shares.placed.sum()
  claim every stretch, tally in tallies {
    tally.bags == (old tallies)[stretch].bags + walk.bags_on(stretch)
      and tally.visits == (old tallies)[stretch].visits
  }

  for at, piece in walk.placement.pieces {
    tallies[Int(piece.stretch)].bags += walk.shares.placed[at]
  }
}

fn Survey.add(edit self, take walk: Walk) {
  proved require walk.shares.placed.size == walk.placement.pieces.size
  proved require walk.shares.placed.sum() + walk.shares.unplaced == Litter(walk.entry.bags)
  claim @bags() == (old self).bags() + Litter((old walk).entry.bags)
  claim @period == old @period and @tallies.size == (old @tallies).size
  claim if is_outside((old walk).entry.date, @period) {
    @walks == old @walks and @left_out == (old @left_out) + [old walk]
  } else {
    @walks == (old @walks) + [old walk] and @left_out == old @left_out
  }

  add_visits(edit @tallies, walk)
  if @period.leaves_out(walk.entry.date) {
    @left_out.push(walk)
  } else {
    add_bags(edit @tallies, walk)
    @walks.push(walk)
  }
}

pub spec fn Walk.line(self) -> Line { Line { number: @line_number, reading: :entry(@entry) } }

spec fn Survey.has_walk_for(self, line: Line) -> Bool {
  if line.reading is :entry(entry) {
    any walk in @all_walks() { walk.entry == entry }
  }
}

spec fn bags_logged(line: Line) -> Litter {
  if line.reading is :entry(entry) { Litter(entry.bags) } else { 0 }
}

pub spec fn Survey.is_on_map(self, network: Network) -> Bool {
  every walk in @all_walks() {
    every piece in walk.placement.pieces { is_on_map(network, piece) }
  }
}

// Whether any walk, left out or not, was on that metre of that bank, on a date that `counts`.
pub spec fn Survey.has_walk(
  self,
  stretch: StretchId,
  bank: Bank,
  metre: Int,
  counts: fn(time.Date) -> Bool,
) -> Bool {
  any walk in @all_walks() {
    counts(walk.entry.date) and walk.placement.covers(stretch, bank, metre)
  }
}

pub fn Survey.of(network: Network, lines: [Line], period: Period) -> Survey {
  // Every bag counts exactly once: on a stretch, as unplaced, or as left out.
  claim result.bags() == lines.sum(line => bags_logged(line))

  // A season's figures have no walk from outside the dates in its title, and miss none inside them.
  claim if period.since is some(first) {
    every walk in result.walks { first <= walk.entry.date <= period.today }
      and every walk in result.left_out {
        walk.entry.date < first or walk.entry.date > period.today
      }
  }

  // There's a walk for each readable line, placed on this map. It's left out just if it's dated
  // outside the period.
  claim result.period == period
  claim result.tallies.size == network.stretches.size and result.is_on_map(network)
  claim result.walks.map(walk => walk.line())
    == lines.filter(line => line.reading is :entry(entry) and not is_outside(entry.date, period))
  claim result.left_out.map(walk => walk.line())
    == lines.filter(line => line.reading is :entry(entry) and is_outside(entry.date, period))
  claim every line in lines { result.has_walk_for(line) }
  claim every walk in result.all_walks() {
    walk.placement == place(network, walk.entry, period.today)
      and walk.is_whole_unless_snagged()
      and is_shared_by_distance(walk.entry, walk.placement.pieces, walk.shares)
  }

  var survey = Survey { period, tallies: List.filled(network.stretches.size, Tally {}) }
  for at, line in lines {
    invariant survey.period == period
      and survey.bags() == lines[..at].sum(done => bags_logged(done))
    invariant survey.tallies.size == network.stretches.size and survey.is_on_map(network)
    invariant survey.walks.map(walk => walk.line()) == lines[..at].filter(
      done => done.reading is :entry(entry) and not is_outside(entry.date, period)
    )
    invariant survey.left_out.map(walk => walk.line()) == lines[..at].filter(
      done => done.reading is :entry(entry) and is_outside(entry.date, period)
    )
    invariant every done in lines[..at] { survey.has_walk_for(done) }
    invariant every walk in survey.all_walks() {
      walk.placement == place(network, walk.entry, period.today)
        and walk.is_whole_unless_snagged()
        and is_shared_by_distance(walk.entry, walk.placement.pieces, walk.shares)
    }

    :entry(entry) = line.reading else continue
    placement = place(network, entry, period.today)
    shares = share_bags(entry, placement.pieces)
    survey.add(Walk { line_number: line.number, entry, placement, shares })
  }

  survey
}

pub fn Survey.tally(self, stretch: StretchId) -> read Tally { @tallies[Int(stretch)] }

pub spec fn has_visit(
  visits: [Visit],
  bank: Bank,
  metre: Int,
  counts: fn(time.Date) -> Bool,
) -> Bool {
  any visit in visits {
    visit.bank == bank and counts(visit.date) and visit.span.from <= metre < visit.span.to
  }
}

// A tally has a visit to a metre of bank, on a date that `counts`, just if a walk was there then.
pub proof fn tally_matches_walks(
  survey: Survey,
  stretch: StretchId,
  bank: Bank,
  metre: Int,
  counts: fn(time.Date) -> Bool,
) {
  require Int(stretch) < survey.tallies.size
  claim has_visit(survey.tallies[Int(stretch)].visits, bank, metre, counts)
    == survey.has_walk(stretch, bank, metre, counts)

  prove every walk in survey.all_walks() {
    every piece in walk.placement.pieces {
      if piece.stretch == stretch {
        survey.tallies[Int(stretch)].visits.has(Visit {
          bank: walk.placement.bank,
          span: piece.span,
          date: walk.entry.date,
        })
      }
    }
  }
}

pub fn Survey.covered_metres(self, network: Network, stretch: StretchId, bank: Bank) -> Int {
  // Each metre that anyone walked in the period counts once.
  claim result
    == range_list(0, network.stretches[stretch].metres)
      .count(metre => any walk in @walks { walk.placement.covers(stretch, bank, metre) })

  walked = @tally(stretch).visits
    .filter(visit => visit.bank == bank and not @period.leaves_out(visit.date))
    .map(visit => visit.span)
  prove every metre: Int {
    spans.covers(walked, metre)
      == any walk in @walks { walk.placement.covers(stretch, bank, metre) }
  } by {
    tally_matches_walks(self, stretch, bank, metre, date => not is_outside(date, @period))
  }

  spans.covered_metres(walked, network.stretches[stretch].metres)
}
