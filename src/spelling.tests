// However the names in a map and a log are spelt, the report has the same figures.
import random
import unicode
import ./period { Period }
import ./report { Report }
import ./river_map
import ./sample { today }
import ./shorthand

// Each name is between bars. A landmark is one word in the log, so it has a no-break space.
const map = """
  river,from,to,metres
  |Little Alder|,|source|,|weir|,500
  |Little Alder|,|weir|,|fork|,400
  |Little Alder|,|fork|,|old\u{a0}mill|,300
  |Little Alder|,|old\u{a0}mill|,|quay|,200
  |Étang Brook|,|spring|,|étang|,250
  |Étang Brook|,|étang|,|fork|,100
  |Drain|,|pipe|,|quay|,50
  """

const log = """
  2027-01-02 |quay| up 600m L 6 via |old\u{a0}mill| |étang|
  2027-01-03 50m above |fork| down 150m L 3 via |weir|
  2027-01-04 |old\u{a0}mill| up 400m R 4
  2027-01-05 |etang| down 10m R 1
  2027-01-06 |oldmill| down 20m R 2
  """

fn chars_with(property: Str) -> List<Char> {
  ranges = unicode.property_ranges(property) else panic("no {property}")
  ranges.chunks(2)
    .list()
    .flat_map(ends => List.filled_by(ends[1] - ends[0] + 1, at => ends[0] + at))
    .filter_map(code => Char.of(u32(code)))
}

// Most of the ignorable characters are reserved ones, so the rest are drawn as often.
const ignorables = chars_with("Default_Ignorable_Code_Point")
const common_ignorables = ignorables.filter(char => Int(char) <= 0xffff)

// The white space that a river's name may have, and that a landmark's may.
const river_spaces = chars_with("White_Space").filter(char => char is not '\n' | '\r')
const landmark_spaces = river_spaces.filter(char => Int(char) >= 0xa0)

type Speller { rng: random.Rng }

fn Speller.pick(edit self, chars: [Char]) -> Char { chars[@rng.below(chars.size)] }

fn Speller.invisible(edit self) -> Text {
  match @rng.below(6) {
    0 => "{@pick(ignorables)}"
    1 => "{@pick(common_ignorables)}"
    else => ""
  }
}

fn Speller.gap(edit self, spaces: [Char], at_least: Int) -> Text {
  var gap = @invisible()
  for _ in 0..at_least + @rng.below(2) { gap.add("{@pick(spaces)}{@invisible()}") }
  gap
}

fn Speller.letter(edit self, letter: Char) -> Text {
  cased = if @rng.below(2) == 0 { unicode.upper("{letter}") } else { unicode.lower("{letter}") }
  typed = if letter is 'i' { "{@pick(['I', 'İ', 'ı', 'i'])}" } else { cased }
  var text = ""
  for char in (if @rng.below(2) == 0 { unicode.nfd(typed) } else { typed }).chars {
    text.add("{char}{@invisible()}")
  }

  text
}

fn Speller.name(edit self, name: Str) -> Text {
  spaces = if name.has(' ') { river_spaces } else { landmark_spaces }
  var text = @gap(spaces, 0)
  for char in name.chars {
    text.add(if char.is_space() { @gap(spaces, 1) } else { @letter(char) })
  }

  text + @gap(spaces, 0)
}

fn Speller.respell(edit self, marked: Str) -> Text {
  var text = ""
  for at, part in marked.split('|').list() {
    text.add(if at % 2 == 0 { "{part}" } else { @name(part) })
  }

  text
}

// The numbers on each line of the report.
fn figures(map_text: Str, log_text: Str) -> List<List<Text>> {
  settings = report.Settings {
    period: Period { today },
    days: 90,
    top: 20,
    lists_walks: true,
    has_sheet: true,
  }

  written = Report.of(river_map.read(map_text, mouths: 1), shorthand.read(log_text), settings)
  written.text.lines()
    .map(line => line.words().filter(word => word[0].is_digit()).map(word => "{word}"))
}

test "spelling the names in other ways changes no figure in the report" (seed: u64) {
  plain = figures(map.replace("|", ""), log.replace("|", ""))

  // A fork stops the third walk, and the last two name landmarks that aren't on the map.
  expect plain[2] == ["16,", "4"]

  var speller = Speller { rng: random.new(seed) }
  expect figures(speller.respell(map), speller.respell(log)) == plain
}
