// A slow model that steps along the bank a metre at a time, on small generated rivers. It uses none
// of the program's code. A survey is compared with it here, and whole reports in
// end_to_end/whole_report.tests.
import time
import ./overdue
import ./period { Period }
import ./placement { Bank }
import ./report { Report }
import ./river_map
import ./rivers
import ./sample { today }
import ./shorthand
import ./survey { Survey }

type Mark = Int where -1 <= it <= 6
type Short = Int where 1 <= it <= 3

// Landmarks 0 and -1 are mouths. Landmark n is the top of reach n - 1, which drains to an earlier
// one. The map's rows are sorted by `row`.
pub data Reach { drains_to: Mark, metres: Short, has_new_name: Bool, row: Short }

pub type ReachCount = Int where 1 <= it <= 6
type Age = Int where -1 <= it <= 3
type Steps = Int where 1 <= it <= 9

pub data Measure { steps: Steps, is_up: Bool }

pub data Outing {
  age: Age,
  start: Mark,
  measure: Measure?,
  is_up: Bool,
  steps: Steps,
  is_left_hand: Bool,
  bags: u8,
  via: (Mark?, Mark?),
}

fn Outing.mentions(self) -> List<Int> { [@via.0, @via.1].filter_map(mark => mark.map(n => Int(n))) }

pub fn days_ago(age: Int) -> time.Date { today.plus_days(-age) else panic("that's this year") }

fn Outing.date(self) -> time.Date { days_ago(@age) }

// `period` is how many days ago `--since` is.
fn Outing.is_left_out(self, period: Int?) -> Bool {
  period is some(oldest) and not (0 <= @age <= oldest)
}

fn Outing.heading(self) -> Str {
  if @is_up { "up" } else { "down" }
}

fn Outing.start_text(self, unit: Str) -> Text {
  measure = @measure else return "{@start}"
  "{measure.steps}{unit} {if measure.is_up { "above" } else { "below" }} {@start}"
}

// One metre of one bank: the landmark above it, and how far it is from the one below.
data Cell { top: Int, metre: Int, is_left: Bool }

// A landmark, or a place between two cells of a reach.
type Place = at(mark: Int) | within(top: Int, metre: Int)

// Each place that was reached, from the first, the metres between them, and what's in the way then.
data Trail { places: List<Place>, cells: List<Cell>, obstacle: Text }

pub data World { reaches: List<Reach> }

fn World.below(self, top: Int) -> Int { (@reaches[top - 1].drains_to + 1) % (top + 1) - 1 }
fn World.metres(self, top: Int) -> Int { @reaches[top - 1].metres }

// The top of each reach, in the order of the map's rows.
fn World.tops(self) -> List<Int> {
  List.filled_by(@reaches.size, at => at + 1).sorted_by(top => (@reaches[top - 1].row, -top))
}

fn World.above(self, mark: Int) -> List<Int> { @tops().filter(top => @below(top) == mark) }

// A landmark's own row of the map, or for a mouth, the first that names it.
fn World.row(self, mark: Int) -> Int? {
  @tops().find_where(top => mark == if mark > 0 { top } else { @below(top) })
}

pub fn World.mouths(self) -> Int { [0, -1].count(mark => not @above(mark).is_empty()) }

fn World.way_down(self, mark: Int) -> List<Int> {
  var way: List<Int> = [mark]
  if mark > 0 { way.append(@way_down(@below(mark))) }
  way
}

// At most one branch at a landmark keeps the river's name, which is that of its lowest reach.
fn World.river(self, top: Int) -> Int {
  below = @below(top)
  main_branch = @above(below).filter(branch => not @reaches[branch - 1].has_new_name).min()
  if below > 0 and main_branch == top { @river(below) } else { top }
}

// The rivers, nearest a mouth first, and then by the rows that lead up to them.
fn World.rivers(self) -> List<Int> {
  @tops().filter(top => @river(top) == top).sorted_by(river => {
    way_up = @way_down(river).reversed()
    (way_up.size, way_up.filter_map(mark => @row(mark)))
  })
}

// A river's reaches, going upstream.
fn World.course(self, river: Int) -> List<Int> {
  @tops().filter(top => @river(top) == river).sorted()
}

fn World.place(self, top: Int, metre: Int) -> Place {
  if metre == 0 { return :at(@below(top)) }
  if metre == @metres(top) { :at(top) } else { :within(top, metre) }
}

type Blocked { reason: Text }

// The reach and the metre of it that come next.
fn World.step(self, from: Place, is_up: Bool, mentions: [Int]) -> (Int, Int) {
  match from {
    :within(top, metre) => (top, if is_up { metre } else { metre - 1 })
    :at(mark) if is_up => {
      var tops = @above(mark)
      if tops.is_empty() { fail Blocked { reason: "the map ends at {mark}" } }
      if tops.size > 1 {
        tops.retain(top => mentions.any(named => @way_down(named).has(top)))
      }

      match tops {
        [] => fail Blocked { reason: "no landmark says which branch was taken at {mark}" }
        [top] => (top, 0)
        else => fail Blocked { reason: "its landmarks are on different branches at {mark}" }
      }
    }
    :at(mark) if mark > 0 => (mark, @metres(mark) - 1)
    :at(mark) => fail Blocked { reason: "the map ends at {mark}" }
  }
}

fn World.trail(
  self,
  from: Place,
  is_up: Bool,
  mentions: [Int] = [],
  is_left: Bool = true,
) -> Trail {
  var places: List<Place> = [from], cells = List<Cell>()
  loop {
    (top, metre) = @step(places[cells.size], is_up, mentions) catch e {
      return Trail { places, cells, obstacle: e.reason }
    }

    cells.push(Cell { top, metre, is_left })
    places.push(@place(top, if is_up { metre + 1 } else { metre }))
  }
}

fn World.flows(self, from: Place, to: Place) -> Bool { @trail(from, is_up: false).places.has(to) }

// Where an outing starts. It fails with the reason if none of it can be placed.
fn World.start(self, outing: Outing) -> Place {
  if outing.age < 0 {
    fail Blocked { reason: "{outing.date()} is after the report's date" }
  }

  @check_known(outing.start)
  var start = Place.at(outing.start), passed = List<Place>(), took_branch = false
  if outing.measure is some(measure) {
    for mark in outing.mentions() { @check_known(mark) }
    way = @trail(start, measure.is_up, outing.mentions())
    if way.cells.size < measure.steps {
      fail Blocked { reason: "its start can't be found: {way.obstacle}" }
    }

    start = way.places[measure.steps]
    passed = way.places[..measure.steps]
    took_branch =
      measure.is_up and passed.any(place => place is :at(mark) and @above(mark).size > 1)
  }

  for mark in outing.mentions() {
    @check_known(mark)
    is_upstream = @flows(:at(mark), start)
    is_ahead = if outing.is_up { is_upstream } else { @flows(start, :at(mark)) }
    if not (is_ahead or passed.has(:at(mark)) or (took_branch and is_upstream)) {
      fail Blocked { reason: "{mark} isn't {outing.heading()}stream of {outing.start_text(" m")}" }
    }
  }

  start
}

fn World.check_known(self, mark: Int) {
  if @row(mark) is none { fail Blocked { reason: "{mark} isn't on the map" } }
}

// Every metre ahead of the walker, in order, and what's in the way after those.
fn World.ahead(self, outing: Outing) -> (List<Cell>, Text) {
  start = @start(outing) catch e { return ([], e.reason) }
  way = @trail(start, outing.is_up, outing.mentions(), outing.is_left_hand != outing.is_up)
  (way.cells, way.obstacle)
}

fn World.walked(self, outing: Outing) -> List<Cell> {
  (cells, _) = @ahead(outing)
  copy cells.first_items(outing.steps)
}

// The hundredths of a bag for each reach that was walked, by its top. The unplaced ones are
// under 0.
fn World.shares(self, outing: Outing) -> Map<Int, Int> {
  cells = @walked(outing)
  var steps = Map<Int, Int>()
  for top in cells.map(cell => cell.top).sorted() { steps.increment(top) }
  steps[0] = outing.steps - cells.size

  // After rounding down, each hundredth in turn goes to the first of those that are owed the most.
  hundredths = 100 * Int(outing.bags)
  var shares = Map.of(steps.keys(), top => (top, hundredths * steps[top] / outing.steps))
  while shares.values().sum() < hundredths {
    neediest = steps.keys().min_by(top => shares[top] * outing.steps - hundredths * steps[top])
    shares.increment(neediest else panic("0 is always there"))
  }

  shares
}

// `from` and `to` are measured from the river's bottom.
data Length { river: Int, is_left: Bool, from: Int, to: Int }

// The unbroken lengths that weren't visited, in the order of the report.
fn World.gaps(self, visited: [Cell]) -> List<Length> {
  var found = List<Length>()
  for river in @rivers() {
    for is_left in [true, false] {
      var position = 0, is_in_gap = false
      for top in @course(river) {
        for metre in 0..@metres(top) {
          was_in_gap = is_in_gap
          is_in_gap = not visited.has(Cell { top, metre, is_left })
          if is_in_gap and not was_in_gap {
            found.push(Length { river, is_left, from: position, to: position })
          }

          position += 1
          if is_in_gap { found[found.size - 1].to = position }
        }
      }
    }
  }

  found.sorted_by(gap => gap.from - gap.to)
}

// A length's metres, going upstream.
fn World.cells(self, length: Length) -> List<Cell> {
  bank = @course(length.river).flat_map(top => List.filled_by(@metres(top), metre => Cell {
    top,
    metre,
    is_left: length.is_left,
  }))

  copy bank[length.from..length.to]
}

pub fn World.map_text(self) -> Text {
  var text = "river,from,to,metres\n"
  for top in @tops() {
    text.add("R{@river(top)},{top},{@below(top)},{@metres(top)}\n")
  }

  text
}

pub fn Outing.line(self) -> Text {
  hand = if @is_left_hand { "L" } else { "R" }
  via = if @mentions().is_empty() {
    ""
  } else {
    "via " + @mentions().map(mark => "{mark}").join(" ")
  }

  "{@date()} {@start_text("m")} {@heading()} {@steps}m {hand} {@bags} {via}"
}

fn World.spot(self, top: Int, metre: Int) -> Text {
  if metre == 0 { return "{@below(top)}" }
  if metre == @metres(top) { "{top}" } else { "{metre} m above {@below(top)}" }
}

fn side(is_left: Bool) -> Str {
  if is_left { "left" } else { "right" }
}

fn counted(count: Int, noun: Str) -> Text {
  "{count.with_commas()} {noun}{if count == 1 { "" } else { "s" }}"
}

fn two_places(hundredths: Int) -> Text {
  "{(hundredths / 100).with_commas()}.{(hundredths % 100).zero_pad(2)}"
}

fn figure(hundredths: Int) -> Text {
  if hundredths % 100 == 0 { (hundredths / 100).with_commas() } else { two_places(hundredths) }
}

fn World.visited(self, outings: [Outing]) -> List<Cell> {
  Set.of(outings.flat_map(outing => @walked(outing))).keys()
}

fn World.bags(self, outings: [Outing], top: Int) -> Int {
  outings.sum(outing => @shares(outing).get(top) else 0)
}

fn World.stretch_table(self, outings: [Outing]) -> Text {
  var text = "Bags per stretch (left and right are looking downstream)\n"
  text.add("river from to length left covered right covered bags\n")
  for river in @rivers() {
    for top in reverse @course(river) {
      cells = @visited(outings).filter(cell => cell.top == top)
      left = cells.count(cell => cell.is_left)
      text.add("R{river} {top} {@below(top)} {@metres(top)} m {left} m {cells.size - left} m ")
      text.add("{two_places(@bags(outings, top))}\n")
    }
  }

  text
}

fn World.gap_table(self, title: Str, outings: [Outing], rows: Int) -> Text {
  gaps = @gaps(@visited(outings))
  if gaps.is_empty() { return "{title}: none\n" }
  total = gaps.sum(gap => gap.to - gap.from)
  var text = "{title}: {total} m, longest {min(rows, gaps.size)} of {gaps.size}\n"
  text.add("length river bank from to\n")
  for gap in gaps.first_items(rows) {
    cells = @cells(gap)
    (highest, lowest) = (cells[cells.size - 1], cells[0])
    text.add("{gap.to - gap.from} m R{gap.river} {side(gap.is_left)} ")
    text.add("{@spot(highest.top, highest.metre + 1)} {@spot(lowest.top, lowest.metre)}\n")
  }

  text
}

// A line has `via` if, without one, its start couldn't be found or its walk couldn't be finished.
fn World.sheet_line(self, length: Length, is_up: Bool) -> Text {
  cells = @cells(length)
  highest = cells[cells.size - 1]
  (top, metre) = if is_up {
    (cells[0].top, cells[0].metre)
  } else {
    (highest.top, highest.metre + 1)
  }

  start = @place(top, metre)
  is_found = start is :at(_) or @trail(:at(@below(top)), is_up: true).places.has(start)
  via = if is_found and @trail(start, is_up).cells.size >= cells.size {
    ""
  } else {
    " via {highest.top}"
  }

  way = if is_up { "up" } else { "down" }
  hand = if length.is_left != is_up { "L" } else { "R" }
  "DATE {@spot(top, metre).replace(" m", "m")} {way} {cells.size}m {hand} BAGS{via}\n"
}

fn World.sheet(self, outings: [Outing], rows: Int) -> Text {
  gaps = @gaps(@visited(outings))
  if gaps.is_empty() { return "" }
  var text = "\nLines for the log (use one of each pair)\n"
  for gap in gaps.first_items(rows) {
    text.add("# R{gap.river}, {side(gap.is_left)} bank\n")
    text.add(@sheet_line(gap, is_up: false) + @sheet_line(gap, is_up: true))
  }

  text
}

// The report, with one space between words. A none in `log` is a line that can't be read.
pub fn World.report(
  self,
  log: [Outing?],
  days: Int,
  rows: Int,
  lists_walks: Bool,
  has_sheet: Bool,
  period: Int? = none,
) -> Text {
  var placed = "", problems = ""
  for at, line in log {
    outing = line else {
      problems.add("line {at + 1} unreadable, so no bags are counted: expected L or R\n")
      continue
    }

    cells = @walked(outing)
    if outing.is_left_out(period) {
      if cells.size < outing.steps and outing.age <= days {
        problems.add("line {at + 1} left out, with {outing.steps - cells.size} m ")
        problems.add("unplaced: {@ahead(outing).1}\n")
      }

      continue
    }

    shares = @shares(outing)
    for top in reverse shares.keys().filter(top => top > 0) {
      metres = cells.filter(cell => cell.top == top).map(cell => cell.metre).sorted()
      placed.add("{at + 1} R{@river(top)} {side(cells[0].is_left)} ")
      placed.add(
        "{@spot(top, metres[metres.size - 1] + 1)} {@spot(top, metres[0])} {two_places(shares[top])}\n"
      )
    }

    if cells.size < outing.steps {
      noun = if shares[0] == 100 { "bag" } else { "bags" }
      problems.add("line {at + 1} {outing.steps - cells.size} m and {figure(shares[0])} {noun} ")
      problems.add("unplaced: {@ahead(outing).1}\n")
    }
  }

  ever = log.filter_map(line => line)
  recent = ever.filter(outing => outing.age <= days)
  outings = ever.filter(outing => not outing.is_left_out(period))
  var dates = "up to {today}", left_out = ""
  if period is some(oldest) {
    outside = ever.filter(outing => outing.is_left_out(period))
    dates = "from {days_ago(oldest)} to {today}"
    left_out = "Left out: {counted(outside.size, "walk")} and "
      + "{counted(outside.sum(outing => Int(outing.bags)), "bag")}\n"
  }

  bags = outings.sum(outing => Int(outing.bags))
  var text = """
    Cleanups {dates}
    Walks: {outings.size}
    Bags: {bags.with_commas()}, with {figure(@bags(outings, 0))} unplaced
    Bank covered: {@visited(outings).size} m of {2 * @tops().sum(top => @metres(top))} m
    {left_out}
    {@stretch_table(outings)}
    {@gap_table("Overdue after {counted(days, "day")}", recent, rows)}
    {@gap_table("Never visited", ever, rows)}
    """
  if has_sheet { text.add(@sheet(recent, rows)) }
  if lists_walks {
    text.add("\nWhere each walk was placed\nline river bank from to bags\n{placed}")
  }

  if not problems.is_empty() { text.add("\nNeeds attention\n{problems}") }
  text
}

test "a survey matches the model" (reaches: [Reach; 6], size: ReachCount, outings: List<Outing>) {
  world = World { reaches: copy reaches[..size] }
  network = river_map.read(world.map_text(), world.mouths())
  lines = shorthand.read(outings.map(outing => outing.line()).join("\n"))
  survey = Survey.of(network, lines, Period { today })
  visited = outings.flat_map(outing => world.walked(outing))
  recent = outings.filter(outing => outing.age <= 1).flat_map(outing => world.walked(outing))

  for top in 1..=world.reaches.size {
    landmark = network.find("{top}") else panic("it's on the map")
    stretch = network.landmarks[landmark].outflow else panic("it isn't a mouth")
    for bank in Bank.all {
      cells = visited.filter(cell => cell.top == top and cell.is_left == (bank == :left))
      expect survey.covered_metres(network, stretch, bank) == Set.of(cells).size
    }

    // Each walk gives the stretch its exact share of the bags, rounded down or up to a hundredth.
    var bags = 0
    for at, walk in survey.walks {
      outing = outings[at]
      share = walk.placement.pieces
          .find_where(piece => piece.stretch == stretch)
          .map(i => walk.shares.placed[i].units)
        else 0
      exact = 100 * Int(outing.bags) * world.walked(outing).count(cell => cell.top == top)
      expect exact / outing.steps <= share <= exact.ceil_div(outing.steps)
      expect share == (world.shares(outing).get(top) else 0)
      bags += share
    }

    expect survey.tally(stretch).bags.units == bags
  }

  expect survey.walks.map(walk => walk.placement.snag is none)
    == outings.map(outing => world.walked(outing).size == outing.steps)

  all_rivers = rivers.list(network)
  for (days, cells) in [(1, recent), (3, visited)] {
    gaps = overdue.longest_gaps(all_rivers, survey, date => overdue.is_recent(date, today, days))
    expect gaps.map(
      gap => (all_rivers[gap.river].name, gap.bank == :left, gap.span.from, gap.span.to)
    ) == world.gaps(cells).map(gap => ("R{gap.river}", gap.is_left, gap.from, gap.to))
  }
}

// Landmark 1 is a fork of 2 and 3, and 4 is a fork of 5 and 6, above 2.
fn two_forks() -> World {
  World {
    reaches: [(0, 2), (1, 2), (1, 2), (2, 1), (4, 2), (4, 1)].map(((drains_to, metres)) => Reach {
      drains_to,
      metres,
      has_new_name: false,
      row: 1,
    }),
  }
}

// Few generated outings have a measured start that can be placed, so this tries them all.
test "every measured start on a river with two forks matches the model" {
  world = two_forks()
  (start, is_up, is_above) = (each(0..=6), each(true, false), each(true, false))
  var log = List<Outing?>()
  for steps in 1..=7 {
    for mark in 0..=6 {
      vias: List<(Mark?, Mark?)> = [(none, none), (mark, none), (mark, 5), (3, mark)]
      for via in vias {
        measure = Measure { steps, is_up: is_above }
        log.push(Outing {
          age: 0,
          start,
          measure,
          is_up,
          steps: 3,
          is_left_hand: true,
          bags: 1,
          via,
        })
      }
    }
  }

  lines = shorthand.read(log.filter_map(outing => outing?.line()).join("\n"))
  settings = report.Settings {
    period: Period { today },
    days: 1,
    top: 20,
    lists_walks: true,
    has_sheet: true,
  }

  written = Report.of(river_map.read(world.map_text(), mouths: 1), lines, settings).text
  expect written.lines().map(line => line.words().list().join(" "))
    == world.report(log, 1, 20, true, true).lines().map(line => "{line}")
}
