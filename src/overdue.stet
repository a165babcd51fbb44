// Finds unbroken lengths of bank that have gone without a visit. They run on past landmarks and
// forks, for as long as the river keeps its name.
import time
import ./placement { Bank }
import ./rivers { River }
import ./spans { Span }
import ./survey { Survey }

// `river` is a position in the list of rivers, and the span is measured from that river's bottom.
pub data Gap { river: Int, bank: Bank, span: Span }

// A visit exactly `days` ago is still recent.
pub fn is_recent(visited: time.Date, today: time.Date, days: Int) -> Bool {
  time.days_between(visited, today) <= days
}

fn visited_spans(
  river: River,
  bank: Bank,
  survey: Survey,
  counts: fn(time.Date) -> Bool,
) -> List<Span> {
  var visited = List<Span>()
  for section in river.sections {
    for visit in survey.tally(section.stretch).visits {
      if visit.bank == bank and counts(visit.date) {
        visited.push(Span {
          from: section.start + visit.span.from,
          to: section.start + visit.span.to,
        })
      }
    }
  }

  visited
}

// Returns every length with no visit on a date that `counts`, longest first. Equal ones are in the
// order of the rivers, left bank first, going upstream.
pub fn longest_gaps(rivers: [River], survey: Survey, counts: fn(time.Date) -> Bool) -> List<Gap> {
  claim every i in 1..result.size { result[i - 1].span.metres() >= result[i].span.metres() }

  var found = List<Gap>()
  for at, river in rivers {
    for bank in Bank.all {
      for span in spans.gaps(visited_spans(river, bank, survey, counts), river.metres) {
        found.push(Gap { river: at, bank, span })
      }
    }
  }

  found.sorted_by(gap => -gap.span.metres())
}
