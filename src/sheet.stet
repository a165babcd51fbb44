// Writes the lines that would log a visit to a length of bank, with the date and bags left blank.
part sheet_proof

import time
import unicode
import ./network { LandmarkId, Network, StretchId, flows_through, flows_to, one_branch_flows }
import ./overdue { Gap }
import ./placement { Bank, is_plausible, mentioned, place, start_of }
import ./points { Point, WrittenPoint }
import ./rivers { River }
import ./routes { Piece, below, has_evidence, is_branch, length_of, point_above, point_on }
import ./shorthand { Distance, Entry, Hand, Heading }
import ./spans { Span }

data Template {
  start: WrittenPoint,
  heading: Heading,
  metres: Distance,
  hand: Hand,
  via: LandmarkId?,
}

table hand_for(heading: Heading, bank: Bank) -> Hand {
  :down | :left  => :left
  :down | :right => :right
  :up   | :left  => :right
  :up   | :right => :left
}

// Returns none if the length is too long for the log.
fn template(network: Network, river: River, bank: Bank, span: Span, heading: Heading) -> Template? {
  claim (result is none) == (span.to - span.from > 999_999_999)

  metres = try Distance.of(span.metres())
  sections = river.sections[river.section_at(span.from)..river.section_at(span.to - 1) + 1]
  highest = sections[sections.size - 1].stretch
  start = river.written_point(network, if heading is :up { span.from } else { span.to })

  // A start is measured up from the foot of its stretch. So between measuring and walking, the
  // way up enters each of the length's stretches from below, and the way down at most the highest.
  takes_branch = match heading {
    :up => sections.any(section => is_branch(network, section.stretch))
    :down => start.metres_above > 0 and is_branch(network, highest)
  }

  via = if takes_branch { some(network.stretches[highest].top) } else { none }
  Template { start, heading, metres, hand: hand_for(heading, bank), via }
}

// Landmarks are spelt exactly as on the map, even where a table would mask a character, or the line
// couldn't be placed.
fn Template.text(self, network: Network) -> Text {
  offset = if @start.metres_above > 0 { "{@start.metres_above}m above " } else { "" }
  start = network.landmarks[@start.landmark].name
  hand = if @hand is :left { "L" } else { "R" }
  via = if @via is some(landmark) { " via {network.landmarks[landmark].name}" } else { "" }
  "DATE {offset}{start} {@heading.name} {@metres}m {hand} BAGS{via}\n"
}

// A note that names the gap's bank, the line for walking it down, and the line for walking it up.
pub fn lines_for(network: Network, river: River, gap: Gap) -> Text {
  // As a table of one cell, the note shows the river's name just as the gap's row does.
  var text = unicode.format_table([["# {river.name}, {gap.bank.name} bank"]], [])
  for heading in [Heading.down, :up] {
    if template(network, river, gap.bank, gap.span, heading) is some(line) {
      text.add(line.text(network))
    }
  }

  text
}
