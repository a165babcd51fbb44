// Compares what the old reader and the new one found in a log.
import ./old_reader { OldLine }
import ./shorthand { Entry, Line }

pub type Finding = walk(Entry) | refused | skipped
pub data Disagreement { line_number: Int, by_old: Finding, by_new: Finding }

fn Finding.of(entry: Entry?) -> Finding {
  if entry is some(found) { :walk(found) } else { :refused }
}

fn Finding.describe(self) -> Text {
  match self {
    :walk(entry) => "reads '{entry.shorthand()}'"
    :refused => "refuses it"
    :skipped => "skips it"
  }
}

pub fn Disagreement.describe(self) -> Text {
  "line {@line_number}: the old reader {@by_old.describe()}, and the new one {@by_new.describe()}"
}

spec fn agree(old_line: OldLine, new_line: Line) -> Bool {
  old_line.number == new_line.number and match new_line.reading {
    :entry(entry) => old_line.entry == entry
    :unreadable(_) => old_line.entry is none
  }
}

pub spec fn all_agree(old_lines: [OldLine], new_lines: [Line]) -> Bool {
  old_lines.size == new_lines.size
    and every i in 0..new_lines.size { agree(old_lines[i], new_lines[i]) }
}

// Lines are paired by number, so one that a reader skipped doesn't put all the rest out of step.
pub fn disagreements(old_lines: [OldLine], new_lines: [Line]) -> List<Disagreement> {
  claim result.is_empty() == all_agree(old_lines, new_lines)

  var found = List<Disagreement>(), old_at = 0, new_at = 0
  while old_at < old_lines.size or new_at < new_lines.size {
    invariant if found.is_empty() { all_agree(old_lines[..old_at], new_lines[..new_at]) }

    line_number = min(
      old_lines.get(old_at)?.number else Int.max_value(),
      new_lines.get(new_at)?.number else Int.max_value(),
    )
    var by_old = Finding.skipped, by_new = Finding.skipped
    if old_lines.get(old_at) is some(line) and line.number == line_number {
      by_old = Finding.of(line.entry)
      old_at += 1
    }

    if new_lines.get(new_at) is some(line) and line.number == line_number {
      by_new = Finding.of(line.entry())
      new_at += 1
    }

    if by_old != by_new { found.push(Disagreement { line_number, by_old, by_new }) }
  }

  found
}
