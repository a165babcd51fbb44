test "each part of a line is read, in either case" {
  expect parse_entry("2027-01-03\tMill  U 1.2KM left 4 VIA weir Étang") == Entry {
    date: time.Date { year: 2027, month: 1, day: 3 },
    start: "Mill",
    heading: :up,
    metres: 1200,
    hand: :left,
    bags: 4,
    via: ["weir", "Étang"],
  }

  expect parse_entry("2027-01-03 mill down 5m R 0") is Entry { heading: :down, hand: :right, .. }
}

test "a distance is a whole number of metres" {
  expect parse_distance("300m") == 300 and parse_distance("2km") == 2000
  expect parse_distance("0.05km") == 50 and parse_distance("1.001km") == 1001
  expect parse_distance("999999.999km") == 999_999_999
  bad = each("300", "0m", "0.0km", "1.5m", "1.km", ".5km", "1.0001km", "-3m", "1000000km", "km")
  expect parse_distance(bad) is none
}

test "a mistake says which part is wrong" {
  expect parse_entry("2027-01-03 mill up 300m L") fails :too_short
  expect parse_entry("2027-02-30 mill up 300m L 1") fails :bad_date
  expect parse_entry("0000-01-03 mill up 300m L 1") fails :bad_date
  expect parse_entry("2027-01-03 mill north 300m L 1") fails :bad_heading
  expect parse_entry("2027-01-03 mill up 300 L 1") fails :bad_distance
  expect parse_entry("2027-01-03 mill up 300m both 1") fails :bad_hand
  expect parse_entry("2027-01-03 mill up 300m L -1") fails :bad_bags
  expect parse_entry("2027-01-03 mill up 300m L 1000000000") fails :bad_bags
  expect parse_entry("2027-01-03 mill up 300m L 1 via") fails :bad_via
  expect parse_entry("2027-01-03 mill up 300m L 1 to weir") fails :bad_via
}

test "a start is measured just if the third word is above or below" {
  (words, start, offset) = each(
    ("400m above mill", "mill", some(Offset { metres: 400, direction: :above })),
    ("0.05KM BELOW below", "below", some(Offset { metres: 50, direction: :below })),
    ("above", "above", none),
    ("300m", "300m", none),
  )
  expect parse_entry("2027-01-03 {words} up 3m L 1 via weir")
    == Entry { ..parse_entry("2027-01-03 x up 3m L 1 via weir"), start, offset }
}

test "a measured start's distance is refused as a walk's is" {
  bad = each("0m", "300", "1000000km", "mill")
  expect parse_entry("2027-01-03 {bad} above mill north 3m L 1") fails :bad_distance
  expect parse_entry("2027-02-30 {bad} above mill up 3m L 1") fails :bad_date
  expect parse_entry("2027-01-03 {bad} above up 3m L 1") fails :too_short
}

test "notes and blank lines are skipped, and a bad line doesn't hide the next" {
  end = each("\n", "\r\n", "\r")
  lines = read("\u{feff}# January{end}{end}oops{end}2027-01-03 mill up 3m L 1 # via weir")
  expect lines.size == 2 and lines[0] == Line { number: 3, reading: :unreadable(:too_short) }
  expect lines[1].number == 4 and lines[1].reading is :entry(entry) and entry.via.is_empty()
}
