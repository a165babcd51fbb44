import ./old_reader { OldReader }

fn differences(old_log: Str, new_log: Str) -> List<Text> {
  disagreements(OldReader.read(old_log), shorthand.read(new_log)).map(found => found.describe())
}

test "a skipped line and a changed one are each reported once" {
  walk = "2027-01-03 mill up 3m L"
  expect differences("#\n{walk} 1\n{walk} 2\noops", "oops\n{walk} 1\n{walk} 3") == [
    "line 1: the old reader skips it, and the new one refuses it",
    "line 3: the old reader reads '2027-01-03 mill up 3m left 2', "
      + "and the new one reads '2027-01-03 mill up 3m left 3'",
    "line 4: the old reader refuses it, and the new one skips it",
  ]
}

// Python's own ideas of a digit, a space, a line and a date are all wider than the shorthand's.
const odd_words = "|#|via|VIA|U|Down|r|LEFT|0|007|+1|1_0|٣|²|999999999|1000000000"
  + "|0m|1M|999999999m|1000000000m|1.km|.5km|1.5m|0.001km|1.2345km|1.2.3km|1.٣km"
  + "|999999.999KM|1000000km|1\u{212a}m"
  + "|20270103|2027-W01-1|2027-1-3|2028-02-29|2027-02-29|0000-01-01|0001-01-01|9999-12-31"
  + "|a\u{a0}b|a\u{b}b|a\u{c}b|a\u{1c}b|a\u{85}b|a\u{2028}b|a\rb|\r\r\n"
  + "|\u{feff}|\u{feff}\u{feff}|\u{0}"
  + "|above|BELOW|abovee|ab\u{43e}ve"

test "the real readers agree with an odd word in any place" {
  walk = "2027-01-03 {each("mill", "20m below mill")} up 300m L 4 via weir"
  for odd in odd_words.split('|') {
    for at in 0..walk.words().count() {
      var words = walk.words().map(word => "{word}")
      words[at] = odd
      log = words.join(" ")
      expect differences(log, log) == []
    }
  }
}

test "the real readers agree on a line that only looks blank" {
  space = each("\u{a0}", "\u{2000}", "\u{200b}", "\u{feff}", "\u{b}", "\u{c}")
  log = each("{space}\r27-01-03", "#\n{space} # a note")
  expect differences(log, log) == []
}

test "the real readers both drop just one byte order mark" {
  log = "\u{feff}".repeat(each(1..4)) + each("", "# a note", "2027-01-03 mill up 3m L 1")
  expect differences(log, log) == []
}

test "the real readers agree on a damaged log" (damage: List<(u8, Char?)>) {
  start = each("mill", "0.4km above mill")
  var chars =
    "2027-01-03 {start} up 1.25km L 4 via weir # ok\r\n2026-12-31 a d 30m r 0\n".char_list()
  for (position, replacement) in damage.first_items(4) {
    at = Int(position) % chars.size
    if replacement is some(char) { chars[at] = char } else { _ = chars.remove(at) }
  }

  log = chars.map(char => "{char}").join("")
  expect differences(log, log) == []
}
