// What a report says about a log, before it's put into words. The claims here run from the log's
// lines to the lengths that are listed.
import time
import ./network { Network, has_one_main_branch }
import ./overdue { Gap, is_listed, is_ranked, lists_bank, was_walked }
import ./period { Period }
import ./placement { Bank }
import ./rivers { River, appearances }
import ./shorthand { Line }
import ./survey { Survey }

pub data Findings { survey: Survey, rivers: List<River>, late: List<Gap>, unvisited: List<Gap> }

// The gaps lie on the rivers, and hold exactly the metres of each stretch's banks that no walk
// covered on a date that `counts`.
spec fn lists_unwalked(
  gaps: [Gap],
  network: Network,
  all_rivers: [River],
  survey: Survey,
  counts: fn(time.Date) -> Bool,
) -> Bool {
  are_on_rivers = every gap in gaps {
    all_rivers.get(gap.river) is some(river) and gap.span.to <= river.metres
  }

  are_on_rivers and every at, river in all_rivers {
    every section in river.sections {
      every bank: Bank {
        every position in section.start..section.end(network) {
          is_listed(gaps, at, bank, position)
            != survey.has_walk(section.stretch, bank, position - section.start, counts)
        }
      }
    }
  }
}

pub fn Findings.of(network: Network, lines: [Line], period: Period, days: Size) -> Findings {
  claim result.survey == Survey.of(network, lines, period)

  // Every stretch is looked at, once, as part of its whole river.
  claim every stretch in 0..network.stretches.size { appearances(result.rivers, stretch) == 1 }
  claim every river in result.rivers {
    river.is_laid_out(network) and if has_one_main_branch(network) { river.is_unbroken(network) }
  }

  claim is_ranked(result.late) and is_ranked(result.unvisited)

  // A metre of bank is overdue just if nobody was there in the last `days` days, and is unvisited
  // just if nobody ever was, whichever walks are left out.
  claim lists_unwalked(
    result.late,
    network,
    result.rivers,
    result.survey,
    date => time.days_between(date, period.today) <= days,
  )
  claim lists_unwalked(result.unvisited, network, result.rivers, result.survey, _ => true)

  // A mistyped year hides nothing.
  claim every walk in result.survey.all_walks() {
    walk.entry.date <= period.today or walk.placement.pieces.is_empty()
  }

  survey = Survey.of(network, lines, period)
  all_rivers = rivers.list(network)
  late =
    overdue.longest_gaps(all_rivers, survey, date => overdue.is_recent(date, period.today, days))
  unvisited = overdue.longest_gaps(all_rivers, survey, _ => true)
  proof gaps_match_stretches(
    late,
    network,
    all_rivers,
    survey,
    date => time.days_between(date, period.today) <= days,
  )
  proof gaps_match_stretches(unvisited, network, all_rivers, survey, _ => true)
  Findings { survey, rivers: all_rivers, late, unvisited }
}

proof fn gaps_match_stretches(
  gaps: [Gap],
  network: Network,
  all_rivers: [River],
  survey: Survey,
  counts: fn(time.Date) -> Bool,
) {
  require survey.is_on_map(network), every river in all_rivers { river.is_laid_out(network) }
  require every gap in gaps { 0 <= gap.river < all_rivers.size }
  require every at, river in all_rivers {
    every bank: Bank { lists_bank(gaps, at, river, bank, survey, counts) }
  }

  claim lists_unwalked(gaps, network, all_rivers, survey, counts)

  prove every gap in gaps {
    is_listed(gaps, gap.river, gap.bank, gap.span.to - 1)
      and gap.span.to <= all_rivers[gap.river].metres
  }

  prove every at, river in all_rivers {
    every own, section in river.sections {
      every bank: Bank {
        every position in section.start..section.end(network) {
          is_listed(gaps, at, bank, position)
            != survey.has_walk(section.stretch, bank, position - section.start, counts)
        }
      }
    }
  } by {
    own_section_decides(network, survey, river, own, bank, position, counts)
  }
}

// A walk stays within its stretches, so a position on a river depends only on its own section.
proof fn own_section_decides(
  network: Network,
  survey: Survey,
  river: River,
  own: Int,
  bank: Bank,
  position: Int,
  counts: fn(time.Date) -> Bool,
) {
  require survey.is_on_map(network), river.is_laid_out(network), 0 <= own < river.sections.size

  spec section = river.sections[own]

  require section.start <= position < section.end(network)

  claim 0 <= position < river.metres
  claim was_walked(survey, river.sections, bank, position, counts)
    == survey.has_walk(section.stretch, bank, position - section.start, counts)
}
