// Writes a survey out for people to read.
import time
import unicode
import ./attention { Fault, Problem, Unplaced, needs_no_attention }
import ./findings { Findings }
import ./network { Network, StretchId }
import ./overdue { Gap }
import ./period { Period }
import ./placement { Bank, Snag, place }
import ./points { WrittenPoint }
import ./rivers { River }
import ./routes { Stop, length_of }
import ./sheet
import ./shorthand { Entry, Line }
import ./survey { Litter, Survey, Walk }

pub data Settings { period: Period, days: Size, top: Int, lists_walks: Bool, has_sheet: Bool }

// `is_complete` is false if some line of the log needs attention.
pub data Report { text: Text, is_complete: Bool }

fn metres(length: Int) -> Text { "{length.with_commas()} m" }

fn bags_in_column(bags: Litter) -> Text { bags.text().with_commas() }

// A whole number has no decimals here, and any other has both.
fn bags_in_sentence(bags: Litter) -> Text { "{bags_in_column(bags).trim_suffix(".00")}" }

fn summary(network: Network, survey: Survey) -> Text {
  placed = survey.tallies.sum(tally => tally.bags)
  unplaced = survey.walks.sum(walk => walk.shares.unplaced)
  var covered = 0, length = 0
  for id: StretchId, stretch in network.stretches {
    for bank in Bank.all {
      covered += survey.covered_metres(network, id, bank)
      length += stretch.metres
    }
  }

  dates = if survey.period.since is some(since) { "from {since} to" } else { "up to" }
  var text = """
    Cleanups {dates} {survey.period.today}
    Walks: {survey.walks.size.with_commas()}
    Bags: {bags_in_sentence(placed + unplaced)}, with {bags_in_sentence(unplaced)} unplaced
    Bank covered: {metres(covered)} of {metres(length)}

    """
  if survey.period.since is not none {
    walks = survey.left_out.size.with_noun("walk", "walks")
    text.add("Left out: {walks} and {survey.bags_left_out().with_noun("bag", "bags")}\n")
  }

  text
}

fn stretch_table(network: Network, all_rivers: [River], survey: Survey) -> Text {
  var rows: List<List<Text>> = [
    ["river", "from", "to", "length", "left covered", "right covered", "bags"],
  ]
  for river in all_rivers {
    for section in reverse river.sections {
      stretch = network.stretches[section.stretch]
      rows.push([
        river.name,
        network.landmarks[stretch.top].name,
        network.landmarks[stretch.bottom].name,
        metres(stretch.metres),
        metres(survey.covered_metres(network, section.stretch, :left)),
        metres(survey.covered_metres(network, section.stretch, :right)),
        bags_in_column(survey.tally(section.stretch).bags),
      ])
    }
  }

  "Bags per stretch (left and right are looking downstream)\n"
    + unicode.format_table(rows, [:left, :left, :left, :right, :right, :right, :right])
}

fn describe_point(network: Network, point: WrittenPoint) -> Text {
  name = network.landmarks[point.landmark].name
  if point.metres_above == 0 { name } else { "{metres(point.metres_above)} above {name}" }
}

fn gap_table(title: Str, network: Network, all_rivers: [River], gaps: [Gap], top: Int) -> Text {
  if gaps.is_empty() { return "{title}: none\n" }
  shown = gaps.first_items(top)
  var rows: List<List<Text>> = [["length", "river", "bank", "from", "to"]]
  for gap in shown {
    river = all_rivers[gap.river]
    rows.push([
      metres(gap.span.metres()),
      river.name,
      gap.bank.name,
      describe_point(network, river.written_point(network, gap.span.to)),
      describe_point(network, river.written_point(network, gap.span.from)),
    ])
  }

  total = metres(gaps.sum(gap => gap.span.metres()))
  "{title}: {total}, longest {shown.size.with_commas()} of {gaps.size.with_commas()}\n"
    + unicode.format_table(rows, [:right])
}

fn log_lines(network: Network, all_rivers: [River], gaps: [Gap]) -> Text {
  "Lines for the log (use one of each pair)\n"
    + gaps.map(gap => sheet.lines_for(network, all_rivers[gap.river], gap)).join("")
}

fn walk_table(network: Network, survey: Survey) -> Text {
  var rows: List<List<Text>> = [["line", "river", "bank", "from", "to", "bags"]]
  for walk in survey.walks {
    for at, piece in reverse walk.placement.pieces {
      stretch = network.stretches[piece.stretch]
      rows.push([
        "{walk.line_number}",
        stretch.river,
        walk.placement.bank.name,
        describe_point(network, WrittenPoint.on(stretch, piece.span.to)),
        describe_point(network, WrittenPoint.on(stretch, piece.span.from)),
        bags_in_column(walk.shares.placed[at]),
      ])
    }
  }

  "Where each walk was placed\n"
    + unicode.format_table(rows, [:right, :left, :left, :left, :left, :right])
}

fn describe_start(entry: Entry) -> Text {
  offset = entry.offset else return entry.start
  "{metres(offset.metres)} {offset.direction.name} {entry.start}"
}

fn describe_stop(network: Network, stop: Stop) -> Text {
  at = network.landmarks[stop.at].name
  match stop.obstacle {
    :end_of_map => "the map ends at {at}"
    :no_evidence => "no landmark says which branch was taken at {at}"
    :conflicting_evidence => "its landmarks are on different branches at {at}"
  }
}

fn describe_snag(network: Network, walk: Walk, snag: Snag) -> Text {
  match snag {
    :in_future => "{walk.entry.date} is after the report's date"
    :unknown_landmark(name) => "{name} isn't on the map"
    :start_not_found(stop) => "its start can't be found: {describe_stop(network, stop)}"
    :off_route(name) =>
      "{name} isn't {walk.entry.heading.name}stream of {describe_start(walk.entry)}"
    :stopped(stop) => describe_stop(network, stop)
  }
}

fn describe_unplaced(network: Network, unplaced: Unplaced) -> Text {
  walk = unplaced.walk
  missing = metres(walk.entry.metres - walk.placement.pieces.sum(piece => piece.span.metres()))
  reason = describe_snag(network, walk, unplaced.snag)
  if unplaced.is_left_out { return "left out, with {missing} unplaced: {reason}" }
  share = walk.shares.unplaced
  bags = if share == 1 { "1 bag" } else { "{bags_in_sentence(share)} bags" }
  "{missing} and {bags} unplaced: {reason}"
}

fn describe_fault(network: Network, fault: Fault) -> Text {
  match fault {
    :unreadable(mistake) => "unreadable, so no bags are counted: {mistake.message}"
    :unplaced(unplaced) => describe_unplaced(network, unplaced)
  }
}

fn problem_table(network: Network, problems: [Problem]) -> Text {
  rows: List<List<Text>> =
    problems.map(problem => ["line {problem.line_number}", describe_fault(network, problem.fault)])
  "Needs attention\n" + unicode.format_table(rows, [])
}

pub fn Report.of(network: Network, lines: [Line], settings: Settings) -> Report {
  claim result.is_complete
    == needs_no_attention(lines, Survey.of(network, lines, settings.period), settings.days)

  // Any walk of the last `days` days can take bank off the overdue list, so none is passed over
  // with some of its distance unplaced, whatever the period.
  claim if result.is_complete {
    every line in lines {
      if line.reading is :entry(entry)
          and time.days_between(entry.date, settings.period.today) <= settings.days {
        length_of(place(network, entry, settings.period.today).pieces) == entry.metres
      }
    }
  }

  // The findings are for the whole log, and for the dates and limit that were asked for.
  claim before Findings.of(map, log, period, days) {
    identical(map, network) and log == lines and period == settings.period and days == settings.days
  }

  Findings { survey, rivers: all_rivers, late, unvisited } =
    Findings.of(network, lines, settings.period, settings.days)
  var sections = List<Text>()
  sections.push(summary(network, survey))
  sections.push(stretch_table(network, all_rivers, survey))

  late_title = "Overdue after {settings.days.with_noun("day", "days")}"
  sections.push(gap_table(late_title, network, all_rivers, late, settings.top))
  sections.push(gap_table("Never visited", network, all_rivers, unvisited, settings.top))
  if settings.has_sheet and not late.is_empty() {
    sections.push(log_lines(network, all_rivers, late.first_items(settings.top)))
  }

  if settings.lists_walks { sections.push(walk_table(network, survey)) }

  problems = attention.problems(lines, survey, settings.days)
  if not problems.is_empty() { sections.push(problem_table(network, problems)) }

  Report { text: sections.join("\n"), is_complete: problems.is_empty() }
}
