// Reads a river network from CSV. Each row is a stretch, which flows from one landmark to the next:
//
//     river,from,to,metres
//     Alder,mill,quay,1200
import csv
import unicode
import ./names { name_key }
import ./network { LandmarkId, Network, has_one_main_branch, mouth_count }
import ./shorthand { Distance }

fn is_control(char: Char) -> Bool { Int(char) is 0x00..=0x1f | 0x7f..=0x9f }

// The log has no way to write a name with a space or a # in it. The sheet prints a name as it's
// spelt, so a control character would reach the terminal.
type LandmarkName = Text
  where it.words().count() == 1 and not it.has('#'), "must be one word, with no #",
    not it.chars.any(char => is_control(char)), "can't have a control character"

type RiverName = Text where not it.is_blank(), "can't be blank"

data Row { river: RiverName, from: LandmarkName, to: LandmarkName, metres: Distance }
Row is csv.Csv

const trimmed = csv.RecordOptions { trim_cells: true }

// In the order that `read` looks for them.
pub type MapError =
  | line_break(column: Text, line: Int)
  | malformed(Text)
  | empty
  | splits(landmark: Text)
  | circles(landmark: Text)
  | two_main_branches(river: Text, landmark: Text)
  | wrong_mouths(found: List<Text>, stated: Int)
  | thousands_comma(line: Int)

pub fn MapError.message(self) -> Text {
  match self {
    :line_break(column, line) =>
      "{column}: can't have a line break (is there a stray quote?), on line {line}"
    :malformed(reason) => reason
    :empty => "there are no stretches"
    :splits(landmark) => "more than one stretch flows from {landmark}"
    :circles(landmark) => "the river below {landmark} runs in a circle"
    :two_main_branches(river, landmark) => "two branches at {landmark} are both called {river}"
    :wrong_mouths(found, stated) => {
      mouths = found.size.with_noun("mouth", "mouths")
      "the map has {mouths} ({found.join(", ")}), but --mouths is {stated}"
    }
    :thousands_comma(line) => "metres: can't have a thousands comma "
      + "(if it hasn't one, put this column last), on line {line}"
  }
}

spec fn is_unwrapped(rows: [List<List<u8>>]) -> Bool {
  every row in rows {
    every cell in row { not cell.has('\n') and not cell.has('\r') }
  }
}

// Two stray quotes, such as ditto marks, make one cell of all the rows between them.
fn line_break_in(cells: [Text], headings: [Text], line: Int) -> MapError? {
  at = try cells.find_where(cell => cell.has('\n') or cell.has('\r'))
  heading = headings.get(at)?.trim() else ""
  MapError.line_break(if heading.is_empty() { "column {at + 1}" } else { "{heading}" }, line)
}

data Columns { metres: Int }
Columns is csv.Csv

// Asks `csv.decode` which column it takes for `metres`, by giving it a row of the columns' numbers.
// Returns none if it refuses the headings.
fn metres_column(headings: [Text]) -> Int? {
  var numbered = csv.Writer.for_programs(',')
  numbered.write_row(headings)
  numbered.write_row(List.filled_by(headings.size, at => "{at}"))
  rows = csv.decode<Columns>(numbered.take_text(), ',', trimmed) catch _ { return none }
  rows.first()?.metres
}

// Returns none if the cell has anything but digits, and spaces around them.
fn digit_count(cell: Str) -> Int? {
  digits = unicode.trim(cell)
  if digits.bytes.all(byte => byte.is_digit()) { digits.size } else { none }
}

// 1,200 is two cells. If its row also leaves off a last column, it would pass as 1 m.
fn has_thousands_comma(cells: [Text], metres_at: Int) -> Bool {
  cells.slice(metres_at, metres_at + 2) is some([length, next])
    and digit_count(length) is some(1 | 2)
    and digit_count(next) == 3
}

// Text that isn't CSV ends the rows early, and is left for `csv.decode` to refuse.
fn next_row(edit reader: csv.Reader) -> Bool {
  reader.next() catch _ { false }
}

// The first of each kind of mistake that a decoded Row can't show, since it lacks the other cells.
data Slips { line_break: MapError? = none, thousands_comma: MapError? = none }

fn find_slips(text: Str) -> Slips {
  spec body = csv.without_bom(text, true)
  spec no_limit = csv.reader(text, ',').max_cells
  claim if result.line_break is none and csv.is_table(body, ',', no_limit) {
    is_unwrapped(csv.table_of(body, ','))
  }

  var reader = csv.reader(text, ',')
  if not next_row(edit reader) { return Slips {} }
  headings = copy reader.row
  metres_at = metres_column(headings)

  // A heading with a line break can't name its own column.
  var slips = Slips { line_break: line_break_in(headings, [], reader.line) }
  while slips.line_break is none and next_row(edit reader) {
    invariant not reader.is_exact() and not reader.has_failed() and reader.separator_byte() == ','
    invariant reader.names.is_empty() and reader.max_cells == no_limit
    invariant if csv.is_table(body, ',', no_limit) {
      csv.is_table(reader.remaining(), ',', no_limit)
    }

    invariant if slips.line_break is none and is_unwrapped(csv.table_of(reader.remaining(), ',')) {
      is_unwrapped(csv.table_of(body, ','))
    }

    slips.line_break = line_break_in(reader.row, headings, reader.line)
    if slips.thousands_comma is none
        and metres_at is some(at)
        and has_thousands_comma(reader.row, at) {
      slips.thousands_comma = :thousands_comma(reader.line)
    }
  }

  slips
}

// The key of each landmark that a stretch flows from. It fails if the river splits at one.
fn unsplit_tops(rows: [Row]) -> Set<Text> {
  var tops = Set<Text>()
  for row in rows {
    if not tops.add(name_key(row.from)) { fail MapError.splits(row.from) }
  }

  tops
}

// Only a circle can keep a stretch from reaching a mouth, and so out of the network.
fn check_circles(rows: [Row], network: Network) {
  if rows.first_where(row => network.find(row.from) is none) is some(row) {
    fail MapError.circles(row.from)
  }
}

// Refuses a fork where nothing says which branch the river below carries on from.
fn check_main_branches(network: Network) {
  claim if succeeds { has_one_main_branch(network) }

  for stretch in network.stretches {
    top = network.landmarks[stretch.top]
    if top.inflows.count(id => network.stretches[id].is_same_river(stretch)) > 1 {
      fail MapError.two_main_branches(stretch.river, top.name)
    }
  }
}

// A misspelt landmark cuts off the river above it, which then has a mouth of its own.
fn check_mouths(network: Network, stated: Int) {
  claim succeeds == (mouth_count(network) == stated)

  mouths = network.landmarks.filter(landmark => landmark.outflow is none)
  if mouths.size != stated {
    fail MapError.wrong_mouths(mouths.map(mouth => mouth.name), stated)
  }
}

spec fn has_no_control(name: Str) -> Bool {
  every char in name.chars { 31 < Int(char) < 127 or Int(char) > 159 }
}

spec fn has_printable_names(network: Network) -> Bool {
  every landmark in network.landmarks { has_no_control(landmark.name) }
}

// Builds the network upward from its mouths, so the rows can come in any order.
fn build(rows: [Row], tops: Set<Text>) -> Network {
  claim has_printable_names(result)

  var network = Network.new(), waiting = Deque<LandmarkId>()
  for row in rows {
    if not tops.has(name_key(row.to)) and network.find(row.to) is none {
      waiting.push_back(network.add_mouth(row.to))
    }
  }

  arriving = rows.group_by(row => name_key(row.to))
  while waiting.pop_front() is some(bottom) {
    invariant has_printable_names(network)

    inflows = arriving.get(name_key(network.landmarks[bottom].name)) else continue
    for row in inflows {
      waiting.push_back(network.add_above(bottom, row.from, row.river, row.metres))
    }
  }

  network
}

// `mouths` is how many separate river systems the map should have.
pub fn read(text: Str, mouths: Int) -> Network {
  claim if succeeds {
    has_one_main_branch(result) and mouth_count(result) == mouths and has_printable_names(result)
  }

  claim if succeeds { is_unwrapped(csv.table_of(csv.without_bom(text, true), ',')) }

  // A map with several mistakes is refused for the first of these. The order is a rule in NOTES.md.
  slips = find_slips(text)
  if slips.line_break is some(error) { fail error }
  rows = csv.decode<Row>(text, ',', trimmed) catch e { fail MapError.malformed("{e}") }
  if rows.is_empty() { fail MapError.empty }
  tops = unsplit_tops(rows)
  network = build(rows, tops)
  check_circles(rows, network)
  check_main_branches(network)
  check_mouths(network, mouths)
  if slips.thousands_comma is some(error) { fail error }
  network
}
