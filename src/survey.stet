// Adds up a log: the bags on each stretch, and who was where on its banks.
import decimal
import time
import ./network { Network, StretchId }
import ./placement { Bank, Placement, place }
import ./routes { Piece, length_of }
import ./shorthand { Entry, Line }
import ./spans { Span }

pub data Visit { bank: Bank, span: Span, date: time.Date }
pub data Tally { bags: Int = 0, visits: List<Visit> = [] }

// A walk's bags: some for each of its pieces, and the rest for the distance that wasn't placed.
pub data Shares { placed: List<Int>, unplaced: Int }

pub data Walk { line_number: Int, entry: Entry, placement: Placement, shares: Shares }

// `tallies` has an item for each of the network's stretches.
pub data Survey { tallies: List<Tally>, walks: List<Walk> }

// Shares whole bags by distance. The pieces are in the same order whichever way they were walked,
// so an odd bag lands on the same stretch too.
fn share_bags(entry: Entry, pieces: [Piece]) -> Shares {
  proved require length_of(pieces) <= entry.metres
  claim result.placed.size == pieces.size and result.placed.sum() + result.unplaced == entry.bags
  claim result.unplaced >= 0 and every bags in result.placed { bags >= 0 }
  claim if length_of(pieces) == entry.metres { result.unplaced == 0 }

  lengths = pieces.map(piece => piece.span.metres())
  var placed = decimal.split_by_weights(entry.bags, lengths + [entry.metres - lengths.sum()])
    else panic("a walk has some length")
  unplaced = placed.pop() else panic("each length has a share")
  Shares { placed, unplaced }
}

spec fn Survey.bags(self) -> Int {
  @tallies.sum(tally => tally.bags) + @walks.sum(walk => walk.shares.unplaced)
}

fn Survey.add(edit self, take walk: Walk) {
  proved require walk.shares.placed.size == walk.placement.pieces.size
  claim @bags() == (old self).bags() + (old walk).shares.placed.sum() + (old walk).shares.unplaced

  for at, piece in walk.placement.pieces {
    edit tally = @tallies[Int(piece.stretch)]
    tally.bags += walk.shares.placed[at]
    tally.visits.push(Visit { bank: walk.placement.bank, span: piece.span, date: walk.entry.date })
  }

  @walks.push(walk)
}

spec fn bags_on(line: Line) -> Int {
  if line.reading is :entry(entry) { entry.bags } else { 0 }
}

pub fn Survey.of(network: Network, lines: [Line], today: time.Date) -> Survey {
  // Every bag counts exactly once.
  claim result.bags() == lines.sum(line => bags_on(line))

  var survey = Survey { tallies: List.filled(network.stretches.size, Tally {}), walks: [] }
  for at, line in lines {
    invariant survey.bags() == lines[..at].sum(done => bags_on(done))

    :entry(entry) = line.reading else continue
    placement = place(network, entry, today)
    shares = share_bags(entry, placement.pieces)
    survey.add(Walk { line_number: line.number, entry, placement, shares })
  }

  survey
}

pub fn Survey.tally(self, stretch: StretchId) -> read Tally { @tallies[Int(stretch)] }

pub fn Survey.covered_metres(self, network: Network, stretch: StretchId, bank: Bank) -> Int {
  walked = @tally(stretch).visits.filter(visit => visit.bank == bank).map(visit => visit.span)
  spans.covered_metres(walked, network.stretches[stretch].metres)
}
