// Decides which lines of the log need attention. report.stet puts that into words.
import time
import ./overdue { is_recent }
import ./period { Period }
import ./placement { Snag }
import ./shorthand { Line, Mistake }
import ./survey { Survey, Walk }

// A walk that isn't placed in full.
pub data Unplaced { walk: read Walk, snag: Snag, is_left_out: Bool }

pub type Fault = unreadable(Mistake) | unplaced(Unplaced)
pub data Problem { line_number: Int, fault: Fault }

// Every line was read, and every walk was placed in full, unless it's both left out and too old to
// affect what's overdue.
pub spec fn needs_no_attention(lines: [Line], survey: Survey, days: Int) -> Bool {
  lines.all(line => line.reading is :entry(_))
    and survey.walks.all(walk => walk.placement.snag is none)
    and survey.left_out.all(
      walk => walk.placement.snag is none
        or time.days_between(walk.entry.date, survey.period.today) > days
    )
}

fn problem_reading(line: Line) -> Problem? {
  :unreadable(mistake) = line.reading else return none
  Problem { line_number: line.number, fault: :unreadable(mistake) }
}

// A walk that's left out is still a visit, so its mistake matters for as long as it's recent.
fn problem_placing(walk: Walk, period: Period, days: Int) -> Problem? {
  snag = try walk.placement.snag
  is_left_out = period.leaves_out(walk.entry.date)
  if is_left_out and not is_recent(walk.entry.date, period.today, days) { return none }
  Problem { line_number: walk.line_number, fault: :unplaced(Unplaced { walk, snag, is_left_out }) }
}

// Returns the problems in the order of their lines.
pub fn problems(lines: [Line], survey: Survey, days: Int) -> List<Problem> {
  claim result.is_empty() == needs_no_attention(lines, survey, days)

  var found = lines.filter_map(line => problem_reading(line))
  found.append(survey.walks.filter_map(walk => problem_placing(walk, survey.period, days)))
  found.append(survey.left_out.filter_map(walk => problem_placing(walk, survey.period, days)))
  found.sort_by(problem => problem.line_number)
  found
}
