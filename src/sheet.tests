import ./model { Reach, ReachCount, World }
import ./river_map { read_rows }
import ./sample { today }

// The lines for part of the left bank of the map's lowest river.
fn lines_on(rows: Str, from: Int, to: Int) -> Text {
  network = read_rows(rows)
  lines_for(network, rivers.list(network)[0], Gap {
    river: 0,
    bank: :left,
    span: Span { from, to },
  })
}

test "a line has via just if it goes up from a fork" {
  (from, to, down, up) = each(
    (0, 10, "b down 10m L BAGS", "a up 10m R BAGS"),
    (9, 11, "1m above b down 2m L BAGS via c", "9m above a up 2m R BAGS via c"),
    (10, 20, "c down 10m L BAGS", "b up 10m R BAGS via c"),
    (19, 21, "1m above c down 2m L BAGS", "9m above b up 2m R BAGS via d"),
    (20, 30, "d down 10m L BAGS", "c up 10m R BAGS"),
  )
  expect lines_on("A,b,a,10\nA,c,b,10\nB,x,b,10\nA,d,c,10", from, to)
    == "# A, left bank\nDATE {down}\nDATE {up}\n"
}

test "a length that's too long for the log gets only its note" {
  rows = "A,b,a,999999999\nA,c,b,999999999"
  expect lines_on(rows, 0, 1_000_000_000) == "# A, left bank\n"
  expect lines_on(rows, 999_999_998, 1_999_999_997) == """
    # A, left bank
    DATE 999999998m above b down 999999999m L BAGS
    DATE 999999998m above a up 999999999m R BAGS

    """
}

test "the note masks a control character in a river's name" {
  expect lines_on("A\u{1b}B,b,a,10", 0, 10).starts_with("# A\u{fffd}B, left bank\n")
}

test "a line is placed, whatever its landmarks are called" {
  name = each("above", "BELOW", "via", "up", "5m", "É", "a\u{a0}b", "a\u{200f}")
  rows = "A,f,m,10\nA,{name},f,10\nB,x,f,10\nA,s,{name},10"
  (from, to) = each((0, 20), (5, 15), (20, 25), (25, 30))
  log = lines_on(rows, from, to).replace("DATE", "{today}").replace("BAGS", "1")
  network = read_rows(rows)
  entries = shorthand.read(log).filter_map(line => line.entry())
  [down, up] = entries.map(entry => placement.place(network, entry, today)) else panic("a pair")
  expect down.snag is none and down == up
}

// The bank that each line was placed on in full, as its metres up the river.
fn filled_in(network: Network, river: River, lines: Str) -> List<(Bank, List<Int>)> {
  shorthand.read(lines.replace("DATE", "{today}").replace("BAGS", "1")).map(line => {
    placed = placement.place(network, line.entry() else panic("it's unreadable"), today)
    expect placed.snag is none
    metres = placed.pieces.flat_map(piece => {
      section = river.sections.first_where(section => section.stretch == piece.stretch)
        else panic("it's on another river")
      List.filled_by(piece.span.metres(), metre => section.start + piece.span.from + metre)
    })

    (placed.bank, metres)
  })
}

test "either line for any length of any river, filled in, is placed on exactly that length" (
  reaches: [Reach; 6],
  size: ReachCount,
  bank: Bank,
) {
  world = World { reaches: copy reaches[..size] }
  network = river_map.read(world.map_text(), world.mouths())
  for at, river in rivers.list(network) {
    for to in 1..=river.metres {
      for from in 0..to {
        lines = lines_for(network, river, Gap { river: at, bank, span: Span { from, to } })
        length = (bank, List.filled_by(to - from, metre => from + metre))
        expect filled_in(network, river, lines) == [length, length]
      }
    }
  }
}
