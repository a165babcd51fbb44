// Finds unbroken lengths of bank that have gone without a visit. They run on past landmarks and
// forks, for as long as the river keeps its name.
import time
import ./placement { Bank }
import ./rivers { River, Section }
import ./spans { Span, covers }
import ./survey { Survey, has_visit, tally_matches_walks }

// `river` is a position in the list of rivers, and the span is measured from that river's bottom.
pub data Gap { river: Int, bank: Bank, span: Span }

// A visit exactly `days` ago is still recent.
pub fn is_recent(visited: time.Date, today: time.Date, days: Int) -> Bool {
  time.days_between(visited, today) <= days
}

// Whether a walk was at that position on the river's bank, on a date that `counts`.
pub spec fn was_walked(
  survey: Survey,
  sections: [Section],
  bank: Bank,
  position: Int,
  counts: fn(time.Date) -> Bool,
) -> Bool {
  any section in sections {
    survey.has_walk(section.stretch, bank, position - section.start, counts)
  }
}

pub spec fn is_listed(gaps: [Gap], river: Int, bank: Bank, position: Int) -> Bool {
  any gap in gaps {
    gap.river == river and gap.bank == bank and gap.span.from <= position < gap.span.to
  }
}

// Rivers go in their order, left bank first, and then upstream, with visited bank between two gaps.
spec fn Gap.is_before(self, other: Gap) -> Bool {
  if @river != other.river { return @river < other.river }
  if @bank != other.bank { return @bank is :left }
  @span.to < other.span.from
}

spec fn is_in_map_order(gaps: [Gap]) -> Bool {
  every j in 0..gaps.size {
    every i in 0..j { gaps[i].is_before(gaps[j]) }
  }
}

// The gaps on this bank of the river at `at` are exactly the metres that weren't walked.
pub spec fn lists_bank(
  gaps: [Gap],
  at: Int,
  river: River,
  bank: Bank,
  survey: Survey,
  counts: fn(time.Date) -> Bool,
) -> Bool {
  every position: Int {
    is_listed(gaps, at, bank, position)
      == (0 <= position < river.metres
        and not was_walked(survey, river.sections, bank, position, counts))
  }
}

// The longest come first, and no two overlap or touch.
pub spec fn is_ranked(gaps: [Gap]) -> Bool {
  every j in 0..gaps.size {
    every i in 0..j {
      gaps[i].span.metres() >= gaps[j].span.metres()
        and (gaps[i].is_before(gaps[j])
          or (gaps[i].span.metres() > gaps[j].span.metres() and gaps[j].is_before(gaps[i])))
    }
  }
}

fn visited_spans(
  river: River,
  bank: Bank,
  survey: Survey,
  counts: fn(time.Date) -> Bool,
) -> List<Span> {
  claim every position: Int {
    covers(result, position) == was_walked(survey, river.sections, bank, position, counts)
  }

  var visited = List<Span>()
  for at, section in river.sections {
    // The spans so far are what was walked on the lower sections.
    invariant every position: Int {
      covers(visited, position) == was_walked(survey, river.sections[..at], bank, position, counts)
    }

    visits = survey.tally(section.stretch).visits
    for seen, visit in visits {
      invariant every position: Int {
        covers(visited, position)
          == (was_walked(survey, river.sections[..at], bank, position, counts)
            or has_visit(visits[..seen], bank, position - section.start, counts))
      }

      if visit.bank == bank and counts(visit.date) {
        visited.push(Span {
          from: section.start + visit.span.from,
          to: section.start + visit.span.to,
        })
      }
    }

    prove every position: Int {
      covers(visited, position)
        == was_walked(survey, river.sections[..at + 1], bank, position, counts)
    } by {
      tally_matches_walks(survey, section.stretch, bank, position - section.start, counts)
    }
  }

  visited
}

fn bank_gaps(
  at: Int,
  river: River,
  bank: Bank,
  survey: Survey,
  counts: fn(time.Date) -> Bool,
) -> List<Gap> {
  claim every gap in result { gap.river == at and gap.bank == bank }
  claim is_in_map_order(result) and lists_bank(result, at, river, bank, survey, counts)

  spans.gaps(visited_spans(river, bank, survey, counts), river.metres)
    .map(span => Gap { river: at, bank, span })
}

// Returns every length with no visit on a date that `counts`, longest first. Equal ones are in the
// order of the rivers, left bank first, going upstream.
pub fn longest_gaps(rivers: [River], survey: Survey, counts: fn(time.Date) -> Bool) -> List<Gap> {
  claim is_ranked(result)
  claim every gap in result { 0 <= gap.river < rivers.size }
  claim every at, river in rivers {
    every bank: Bank { lists_bank(result, at, river, bank, survey, counts) }
  }

  var found = List<Gap>()
  for at, river in rivers {
    invariant is_in_map_order(found) and every gap in found { 0 <= gap.river < at }

    // A later river's gaps don't change what's listed for an earlier one.
    invariant every done in 0..at {
      every bank: Bank { lists_bank(found, done, rivers[done], bank, survey, counts) }
    }

    found.append(bank_gaps(at, river, :left, survey, counts))
    found.append(bank_gaps(at, river, :right, survey, counts))
  }

  found.sorted_by(gap => -gap.span.metres())
}
