// Reads the volunteers' log, in place of the reader in python/cleanup_log.py. A line is:
//
//     DATE START up|down DISTANCE L|R BAGS [via LANDMARK...] [# note]
//
// START is a landmark, or DISTANCE above|below LANDMARK.
import time

// The shorthand has room for nine digits.
pub type Distance = Int where 1 <= it <= 999_999_999
pub type Bags = Int where 0 <= it <= 999_999_999

pub type Heading = up | down

// The walker's own left or right, which depends on their heading.
pub type Hand = left | right

pub type Direction = above | below
pub data Offset { metres: Distance, direction: Direction }

pub data Entry {
  date: time.Date,
  start: Text,
  offset: Offset? = none,  // From the landmark `start` to where the walk began.
  heading: Heading,
  metres: Distance,
  hand: Hand,
  bags: Bags,
  via: List<Text> = [],  // Landmarks that the walker passed, or was heading for.
}

pub fn Entry.shorthand(self) -> Text {
  via = if @via.is_empty() { "" } else { " via {@via.join(" ")}" }
  start = if @offset is some(offset) {
    "{offset.metres}m {offset.direction.name} {@start}"
  } else {
    @start
  }

  "{@date} {start} {@heading.name} {@metres}m {@hand.name} {@bags}{via}"
}

pub table Mistake | message: Str {
  too_short       | "expected DATE START up|down DISTANCE L|R BAGS"
  bad_date        | "expected a date such as 2027-01-03"
  bad_heading     | "expected up or down"
  bad_distance    | "expected a distance such as 300m or 1.2km"
  bad_hand        | "expected L or R"
  bad_bags        | "expected a number of bags"
  bad_via         | "only 'via' and landmarks may follow the bags"
}

pub type Reading = entry(Entry) | unreadable(Mistake)
pub data Line { number: Int, reading: Reading }

pub fn Line.entry(self) -> Entry? {
  if @reading is :entry(entry) { entry } else { none }
}

fn parse_number(digits: Str, max_digits: Int) -> Int? {
  if digits.size > max_digits { return none }
  digits.parse_digits(10)
}

fn parse_distance(word: Str) -> Distance? {
  if word.strip_suffix("km") is some(kilometres) {
    (whole, fraction) = kilometres.cut('.')
    if fraction == "" { return none }
    thousandths = (fraction else "").pad_end(3, '0')
    return Distance.of((try parse_number(whole, 6)) * 1000 + (try parse_number(thousandths, 3)))
  }

  Distance.of(try parse_number(try word.strip_suffix("m"), 9))
}

// Python's calendar has no year 0.
fn parse_date(word: Str) -> time.Date? {
  date = try time.Date.parse(word)
  if date.year == 0 { none } else { date }
}

table parse_direction(word: Str) -> Direction? {
  "above" => :above
  "below" => :below
  else    => none
}

table parse_heading(word: Str) -> Heading? {
  "u" or "up"   => :up
  "d" or "down" => :down
  else          => none
}

table parse_hand(word: Str) -> Hand? {
  "l" or "left"  => :left
  "r" or "right" => :right
  else           => none
}

fn parse_via(words: [Str]) -> List<Text>? {
  if words.is_empty() { return [] }
  if words.size == 1 or not words[0].equals_no_case_ascii("via") { return none }
  words[1..].map(word => "{word}")
}

fn parse_offset(distance: Str, direction: Direction) -> Offset {
  Offset {
    metres: parse_distance(distance.lower_ascii()) else fail Mistake.bad_distance,
    direction,
  }
}

fn parse_entry(shorthand: Str) -> Entry {
  words = shorthand.words().list()
  [date, second, third, ..] = words else fail Mistake.too_short
  direction = parse_direction(third.lower_ascii())
  rest = words[if direction is none { 1 } else { 3 }..]
  [start, heading, distance, hand, bags, ..] = rest else fail Mistake.too_short
  Entry {
    date: parse_date(date) else fail Mistake.bad_date,
    start,
    offset: if direction is some(measured) { parse_offset(second, measured) } else { none },
    heading: parse_heading(heading.lower_ascii()) else fail Mistake.bad_heading,
    metres: parse_distance(distance.lower_ascii()) else fail Mistake.bad_distance,
    hand: parse_hand(hand.lower_ascii()) else fail Mistake.bad_hand,
    bags: parse_number(bags, 9) else fail Mistake.bad_bags,
    via: parse_via(rest[5..]) else fail Mistake.bad_via,
  }
}

// Returns each line that has more than a note on it.
pub fn read(log: Str) -> List<Line> {
  // A lone CR ends a line too, or one note could swallow the rest of an old Mac's file.
  // `lines` drops a byte order mark.
  text = log.replace("\r\n", "\n").replace("\r", "\n")
  var lines = List<Line>()
  for index, line in text.lines() {
    (shorthand, _) = line.cut('#')

    // The old reader only skips ASCII spaces, where `is_blank` would skip Unicode's too.
    if shorthand.trim().is_empty() { continue }
    reading = Reading.entry(parse_entry(shorthand)) catch mistake { :unreadable(mistake) }
    lines.push(Line { number: index + 1, reading })
  }

  lines
}
