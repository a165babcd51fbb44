// Proves that the sheet's lines lead back to the lengths that they were written for.
part of sheet

// The entry says what the template does, with any date and bags.
spec fn Template.is_filled_in(self, network: Network, entry: Entry) -> Bool {
  is_same_offset = match entry.offset {
    some(offset) => offset.direction is :above and offset.metres == @start.metres_above
    none => @start.metres_above == 0
  }

  is_same_via = match @via {
    some(landmark) => entry.via.size == 1 and network.find(entry.via[0]) == landmark
    none => entry.via.is_empty()
  }

  network.find(entry.start) == @start.landmark
    and is_same_offset
    and is_same_via
    and entry.heading == @heading
    and entry.metres == @metres
    and entry.hand == @hand
}

spec fn is_whole(network: Network, river: River) -> Bool {
  river.is_laid_out(network) and river.is_unbroken(network)
}

// The pieces hold every metre of the river's positions `from..to`, and no other.
spec fn is_exactly(network: Network, pieces: [Piece], river: River, from: Int, to: Int) -> Bool {
  every stretch: StretchId {
    every metre: Int {
      (any piece in pieces {
        piece.stretch == stretch and piece.span.from <= metre < piece.span.to
      })
        == any section in river.sections {
          section.stretch == stretch
            and metre >= 0
            and from <= section.start + metre < min(to, section.end(network))
        }
    }
  }
}

// Either line of a pair, filled in, is placed in full, on exactly its length of bank.
pub proof fn lines_cover_gap(
  network: Network,
  river: River,
  gap: Gap,
  heading: Heading,
  entry: Entry,
  today: time.Date,
) {
  require is_whole(network, river), gap.span.to <= river.metres, entry.date <= today

  claim if template(network, river, gap.bank, gap.span, heading) returns some(line)
      and line.is_filled_in(network, entry)
      and place(network, entry, today) returns placed {
    placed.snag is none
      and placed.bank == gap.bank
      and is_exactly(network, placed.pieces, river, gap.span.from, gap.span.to)
  }

  if template(network, river, gap.bank, gap.span, heading) returns some(line)
      and line.is_filled_in(network, entry) {
    spec low = river.section_at(gap.span.from)
    spec high = river.section_at(gap.span.to - 1)
    spec section = river.sections[high]
    spec stretch = network.stretches[section.stretch]
    spec top = Point { landmark: stretch.top, metres_below: section.end(network) - gap.span.to }
    river_lies_below(network, river, high, gap.span.from, gap.span.to, top)
    match heading {
      :down => line_down_starts(network, river, high, gap.span.to, line, entry, today)
      :up => line_up_climbs(network, river, low, high, gap.span, line, entry, today)
    }
  }
}

// The line down is plausible, and starts at the length's upper end.
proof fn line_down_starts(
  network: Network,
  river: River,
  high: Int,
  to: Int,
  line: Template,
  entry: Entry,
  today: time.Date,
) {
  require is_whole(network, river), 0 <= high < river.sections.size

  spec section = river.sections[high]
  spec stretch = network.stretches[section.stretch]
  spec height = to - section.start

  require 0 < height <= stretch.metres, line.start == WrittenPoint.on(stretch, height)
  require line.via
    == if height < stretch.metres and is_branch(network, section.stretch) {
      stretch.top
    } else {
      none
    }

  require line.is_filled_in(network, entry), entry.date <= today

  claim start_of(network, entry) == point_on(network, section.stretch, height)
  claim is_plausible(network, entry, today)

  if height < stretch.metres {
    spec via = mentioned(network, entry.via)
    shows_section(network, river, high, high, via)
  }
}

// The line up is plausible, and has the evidence to reach the length's upper end.
proof fn line_up_climbs(
  network: Network,
  river: River,
  low: Int,
  high: Int,
  span: Span,
  line: Template,
  entry: Entry,
  today: time.Date,
) {
  require is_whole(network, river), 0 <= low <= high < river.sections.size

  spec lowest = river.sections[low]
  spec highest = river.sections[high]
  spec foot = network.stretches[lowest.stretch].bottom
  spec via = mentioned(network, entry.via)

  require lowest.start <= span.from < lowest.end(network),
    highest.start < span.to <= highest.end(network)
  require line.start == WrittenPoint { landmark: foot, metres_above: span.from - lowest.start }
  require line.via == network.stretches[highest.stretch].top
    or (line.via is none
      and every at in low..=high { not is_branch(network, river.sections[at].stretch) })
  require line.is_filled_in(network, entry), entry.heading is :up, entry.date <= today

  claim start_of(network, entry) is some(start)
    and point_above(network, start, span.to - span.from, via)
      == point_on(network, highest.stretch, span.to - highest.start)
  claim is_plausible(network, entry, today)

  prove every at in low..=high { has_evidence(network, river.sections[at].stretch, via) } by {
    shows_section(network, river, at, high, via)
  }

  if span.from > lowest.start {
    river_lies_above(
      network,
      river,
      low,
      low,
      lowest.start,
      span.from,
      Point { landmark: foot },
      via,
    )
  }

  if point_on(network, lowest.stretch, span.from - lowest.start) is some(start) {
    river_lies_above(network, river, low, high, span.from, span.to, start, via)
    river_flows(network, river, low, high)
    flows_through(
      network,
      network.stretches[highest.stretch].top,
      network.stretches[lowest.stretch].top,
      foot,
    )
  }
}

// What lies below a position on a river is the river's own bank.
proof fn river_lies_below(network: Network, river: River, at: Int, from: Int, to: Int, top: Point) {
  require is_whole(network, river), 0 <= at < river.sections.size, 0 <= from < to

  spec section = river.sections[at]

  require section.start < to, point_on(network, section.stretch, to - section.start) == top

  claim is_exactly(network, below(network, top, to - from), river, from, to)
  claim length_of(below(network, top, to - from)) == to - from

  decreases at

  if from < section.start {
    spec foot = Point { landmark: network.stretches[section.stretch].bottom }
    river_lies_below(network, river, at - 1, from, section.start, foot)
  }
}

// A section's water passes every lower one.
proof fn river_flows(network: Network, river: River, low: Int, high: Int) {
  require is_whole(network, river), 0 <= low <= high < river.sections.size
  claim flows_to(
    network,
    network.stretches[river.sections[high].stretch].top,
    network.stretches[river.sections[low].stretch].top,
  )
  decreases high

  if low < high { river_flows(network, river, low, high - 1) }
}

// A landmark further up the river is evidence for a section, and only a branch needs any.
proof fn shows_section(network: Network, river: River, at: Int, high: Int, via: [LandmarkId]) {
  require is_whole(network, river), 0 <= at <= high < river.sections.size

  spec id = river.sections[at].stretch
  spec top = network.stretches[river.sections[high].stretch].top

  require via == [top] or network.landmarks[network.stretches[id].bottom].inflows.size <= 1

  claim has_evidence(network, id, via)

  river_flows(network, river, at, high)
  prove every other: StretchId, stretch in network.stretches {
    if other != id and stretch.bottom == network.stretches[id].bottom {
      not flows_to(network, top, stretch.top)
    }
  } by {
    one_branch_flows(network, top, id, other)
  }
}

// With evidence for each section, the way up from a position stays on its river.
proof fn river_lies_above(
  network: Network,
  river: River,
  low: Int,
  high: Int,
  from: Int,
  to: Int,
  start: Point,
  via: [LandmarkId],
) {
  require is_whole(network, river), 0 <= low <= high < river.sections.size, from < to

  spec lowest = river.sections[low]
  spec highest = river.sections[high]

  require lowest.start <= from < lowest.end(network), highest.start < to <= highest.end(network)
  require point_on(network, lowest.stretch, from - lowest.start) == start
  require every at in low..=high { has_evidence(network, river.sections[at].stretch, via) }

  claim point_above(network, start, to - from, via)
    == point_on(network, highest.stretch, to - highest.start)

  decreases high - low

  spec stretch = network.stretches[lowest.stretch]
  spec top = Point { landmark: stretch.top }
  prove network.landmarks[stretch.bottom].inflows.first_where(id => has_evidence(network, id, via))
    == lowest.stretch
  if low < high {
    river_lies_above(network, river, low + 1, high, lowest.end(network), to, top, via)
  }
}
