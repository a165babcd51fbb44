import ./sample

// Reads a map from its rows alone, under the usual headings.
pub fn read_rows(rows: Str, mouths: Int = 1) -> Network {
  read("river,from,to,metres\n{rows}", mouths)
}

fn Network.flows(self, from: Str, to: Str) -> Bool {
  @is_at_or_above(@find(from) else panic("no {from}"), @find(to) else panic("no {to}"))
}

test "rows join up in any order, and names in any case" {
  network =
    read_rows("Otter,Étang,FORK,50\nAlder, fork ,quay,70\nAlder,weir,fork,60\nWye,a,b,1", mouths: 2)
  expect network.stretches.map(stretch => Int(stretch.metres)).sorted() == [1, 50, 60, 70]
  expect network.flows("étang", "quay") and network.flows("weir", "weir")
  expect not network.flows("quay", "weir") and not network.flows("weir", "étang")
  expect not network.flows("a", "quay") and network.find("mill") is none
}

test "a map that isn't a branching river is refused" {
  expect read_rows("") fails :empty
  expect read_rows("A,x,y,1\nB,X,z,1") fails :splits("X")
  expect read_rows("A,x,x,1") fails :circles("x")
  expect read_rows("A,a,b,1\nB,z,x,1\nB,x,y,1\nB,y,x,1") fails :circles("z")
  expect read_rows("A,f,m,1\nA,x,f,1\na,y,f,1") fails :two_main_branches("A", "f")
}

test "a bad cell is refused" {
  row = each("A,x,y,0", "A,x,y,1.5", "A,old mill,y,1", "A,x,y#2,1", "A,,y,1", " ,x,y,1", "A,x,y")
  expect read_rows(row) fails :malformed(_)
}

test "a landmark's name is refused for a control character anywhere in it, and for no other" {
  char = Char.of(u32(each(0..=0x100))) else panic("it's a character")
  name = each("{char}ab", "a{char}b", "ab{char}")
  cell = "\"{name.replace("\"", "\"\"")}\""
  (row, column) = each(("A,{cell},y,1", "from"), ("A,x,{cell},1", "to"))
  message = {
    _ = read_rows("B,z,sea,1\n{row}", mouths: 2)
    ""
  } catch error {
    error.message()
  }

  is_inside = name == "a{char}b"
  expect message == match Int(char) {
    0x0a | 0x0d => "{column}: can't have a line break (is there a stray quote?), on line 3"
    0x23 => "{column}: must be one word, with no #, on line 3"
    0x09 | 0x0c | 0x20 if is_inside => "{column}: must be one word, with no #, on line 3"
    0x09 => ""  // It's trimmed from the cell.
    0x00..=0x1f | 0x7f..=0x9f => "{column}: can't have a control character, on line 3"
    else => ""
  }
}

test "a name with a control character and another fault is refused for the other" {
  expect read_rows("A,{each("a\u{1b} b", "a#\u{9b}")},y,1") fails :malformed(
    "from: must be one word, with no #, on line 2"
  )
  expect read_rows("A,\"a\u{1b}\nb\",y,1") fails :line_break("from", 2)
}

test "a cell that isn't a landmark's name may have a control character" {
  expect read("river,from,to,metres,note\nA\u{1b},x,y,1,\u{9b}", mouths: 1).stretches.size == 1
}

test "ditto marks for a river's name don't swallow a stretch" {
  expect read_rows("Alder,source,weir,5\n\",weir,fork,4\n\",fork,mill,3") fails :line_break(
    "river",
    3,
  )
}

test "a line break is refused at the line where its row begins, whatever else is wrong there" {
  (rows, column, line) = each(
    ("A,a,b,1,\"steep\nand muddy\",", "note", 2),
    ("\nA,a,b,1,,\r\n\r\nB,c,b,1,\"\r\n\",", "note", 5),
    ("A,a,b,1,,\"x\ry\"", "column 6", 2),
    ("A,a,b,1,,,\"\n\"", "column 7", 2),
    ("A,a,b,\"1\n\",,", "metres", 2),
    ("A,a,b,1,\",\nB,c,b,1,,\"", "note", 2),
    ("A,a,b,1,,\"\nB,c,b,1,,\"\nC,d,b,1,,\"", "column 6", 2),
  )
  expect read("river,from,to,metres, note ,\n{rows}", mouths: 1) fails error
    and error == :line_break(column, line)
}

test "a quote that's never closed is refused too" {
  expect read_rows("A,a,b,1\n\",c,b,1\nB,d,b,1") fails :malformed("a quote isn't closed, on line 3")
}

test "whichever cells have stray quotes, a map is refused or has a stretch for each line" {
  var cells = each(
    "river from to metres  A a b 1  A b c 2  B d c 3",
    "from to river metres  a b A 1  b c A 2  d c B 3",
    "river from to metres owner  A a b 1 x  A b c 2 y  B d c 3 z",
    "owner river from to metres  x A a b 1  y A b c 2  z B d c 3",
  )
    .words()
    .map(cell => "{cell}")
  for _ in 0..2 {
    at = each(0..cells.size)
    cells[at] = each("\"", "\"{cells[at]}", "{cells[at]}\"")
  }

  lines = cells.chunks(cells.size / 4).map(row => row.join(","))
  text = lines[..3].join("\n") + each("\n", "\r\n", "\r") + lines[3]
  network = read(text, mouths: 1) catch _ { return }
  expect network.stretches.size == 3
}

test "whichever landmark is misspelt, a map is refused or keeps all its forks" {
  var rows = sample.map.lines().map(line => line.split(',').map(cell => "{cell}"))
  rows[each(1..rows.size)][each(1, 2)] = "slip"
  network = read(rows.map(row => row.join(",")).join("\n"), mouths: 1) catch _ { return }
  expect network.landmarks.count(landmark => landmark.inflows.size > 1) == 2
}

test "each refusal says what to mend" {
  (rows, message) = each(
    ("", "there are no stretches"),
    ("A,x,x,1", "the river below x runs in a circle"),
    ("A,f,m,1\nA,x,f,1\nA,y,f,1", "two branches at f are both called A"),
    ("A,a,z,1\nB,b,Y,1\nC,c,Z,1\nD,d,a,1", "the map has 2 mouths (z, Y), but --mouths is 1"),
  )
  expect read_rows(rows) fails error and error.message() == message
}

test "a map's other refusals come before the count of its mouths" {
  rows = each("", "A,x,y,0", "A,x,y,1\nB,x,z,1", "A,x,x,1", "A,f,m,1\nA,x,f,1\nA,y,f,1")
  expect read_rows(rows, mouths: 9) fails error and error is not :wrong_mouths(_, _)
}

// From 100 km up, a length with a comma can't be told from a shorter one with a number after it.
type Length = Int where 1 <= it <= 99_999

test "a length that's written as the report prints it is read whole, or its map is refused" (
  length: Length,
) {
  var headings: List<Text> = ["river", "from", "to"], cells: List<Text> = ["A", "x", "y"]
  at = each(0..=3)
  headings.insert(at, "metres")
  cells.insert(at, length.with_commas())

  // The row may leave off the last columns.
  notes = each(0..=2)
  headings.append(List.filled_by(notes, n => "note {n}"))
  written = each(0..=notes)
  cells.append(List.filled(written, "steep"))

  text = "{headings.join(",")}\n{cells.join(",")}".replace(",", each(",", " , "))
  network = read(text, mouths: 1) catch _ {
    expect length >= 1000 or written < notes
    return
  }

  expect network.stretches.map(stretch => stretch.metres) == [length]
}

test "a thousands comma is one or two digits, and then a cell of exactly three" {
  (length, is_short) = each(
    ("1", true),
    ("99", true),
    ("07", true),
    ("\" 5\t\"", true),
    ("100", false),
    ("001", false),
  )
  (next, is_group) = each(
    ("200", true),
    ("000", true),
    (" 200\u{a0}", true),
    ("\"200\"", true),
    ("", false),
    ("20", false),
    ("2000", false),
    ("-20", false),
    ("2.0", false),
    ("2 0", false),
    ("200m", false),
  )
  text = "\u{feff}river,from,to,\tmetres ,,\nA,x,y,{length},{next},200"
  if is_short and is_group {
    expect read(text, mouths: 1) fails :thousands_comma(2)
  } else {
    expect read(text, mouths: 1).stretches.size == 1
  }
}

test "a map that means it can put metres last" {
  expect read("river,from,to,metres,height\nA,x,y,40,120", mouths: 1) fails :thousands_comma(2)
  expect read("height,river,from,to,metres\n120,A,x,y,40\n110,A,y,z,9", mouths: 1).stretches.size
    == 2
}

test "the first thousands comma is reported, after the map's other checks" {
  text = "\nriver,from,to,metres,notes\nA,a,b,5,\n\n,,,,\nA,b,c,1,200\nA,c,d,2,300\n"
  expect read(text, mouths: 1) fails :thousands_comma(6)
  expect read(text, mouths: 2) fails :wrong_mouths(_, _)

  row = each("A,d,e,0,", "A,d,e,1", "A,d,e,1,\"\n\"", "A,c,e,1,", "B,x,x,1,", "A,x,b,1,")
  expect read(text + row, mouths: 1) fails error and error is not :thousands_comma(_)
}

type Letter = Int where 0 <= it <= 5

// A name, which may be written in either case.
data Name { letter: Letter, is_capital: Bool }

fn Name.text(self) -> Text { "{Char(u8(@letter) + if @is_capital { 'A' } else { 'a' })}" }

data Link { river: Name, from: Name, to: Name, metres: Distance }

fn is_branching_river(links: [Link]) -> Bool {
  for link in links {
    if links.count(other => other.from.letter == link.from.letter) > 1 { return false }
    main_branches = links.count(
      other => other.to.letter == link.from.letter and other.river.letter == link.river.letter
    )
    if main_branches > 1 { return false }

    // Water that's still flowing after as many stretches as there are is in a circle.
    var at: Letter? = link.to.letter
    for _ in links {
      at = links.first_where(next => next.from.letter == at)?.to.letter
    }

    if at is not none { return false }
  }

  not links.is_empty()
}

// The landmarks that links flow to and none flows from, as each is first written under `to`.
fn mouths_of(links: [Link]) -> List<Text> {
  var mouths = Map<Letter, Text>()
  for link in links {
    if links.all(other => other.from.letter != link.to.letter) and not mouths.has(link.to.letter) {
      mouths[link.to.letter] = link.to.text()
    }
  }

  mouths.values()
}

test "a map is accepted just if it's a branching river with its stated mouths, and has its rows" (
  drawn: List<Link>,
) {
  // Few long lists are rivers, so each link is tried on top of those that were accepted before it.
  var links = List<Link>()
  for link in drawn {
    links.push(link)
    rows = links.map(row => "{row.river.text()},{row.from.text()},{row.to.text()},{row.metres}")
    mouths = mouths_of(links)
    if not is_branching_river(links) {
      expect read_rows(rows.join("\n"), mouths.size) fails error
        and error is not :wrong_mouths(_, _)
      _ = links.pop()
      continue
    }

    for stated in [mouths.size - 1, mouths.size + 1] {
      expect read_rows(rows.join("\n"), stated) fails error
        and error == :wrong_mouths(mouths, stated)
    }

    network = read_rows(rows.join("\n"), mouths.size)
    loaded = network.stretches.map(stretch => {
      (top, bottom) = (network.landmarks[stretch.top], network.landmarks[stretch.bottom])
      "{stretch.river},{top.name},{bottom.name},{stretch.metres}".lower_ascii()
    })

    expect loaded.sorted() == rows.map(row => row.lower_ascii()).sorted()
    for id: LandmarkId, landmark in network.landmarks {
      expect network.find(landmark.name.upper_ascii()) == id
    }
  }
}

test "a heading that only looks like metres is another column" {
  lookalike = each("\u{c}metres", "\u{a0}metres", "\u{feff}metres", "Metres")
  headings = "\u{feff}{lookalike},height,river,from,to,metres,notes"
  expect read("{headings}\n1,200,A,x,y,500,", mouths: 1).stretches.size == 1
  expect read("{headings}\n,,A,x,y,1,200", mouths: 1) fails :thousands_comma(2)
}
