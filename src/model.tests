// Compares a survey with a slow model that steps along the bank a metre at a time, on small
// generated rivers. The model uses none of the program's code.
import ./overdue
import ./placement { Bank }
import ./river_map
import ./rivers
import ./sample { today }
import ./shorthand
import ./survey { Survey }

type Mark = Int where 0 <= it <= 6
type Short = Int where 1 <= it <= 3

// Landmark 0 is the mouth. Landmark n is the top of reach n - 1, which drains to an earlier one.
data Reach { drains_to: Mark, metres: Short }

type Age = Int where -1 <= it <= 3
type Steps = Int where 1 <= it <= 9

data Outing {
  age: Age,
  start: Mark,
  is_up: Bool,
  steps: Steps,
  is_left_hand: Bool,
  bags: u8,
  via: (Mark?, Mark?),
}

fn Outing.mentions(self) -> List<Int> { [@via.0, @via.1].filter_map(mark => mark.map(n => Int(n))) }

// One metre of one bank: the landmark above it, and how far it is from the one below.
data Cell { top: Int, metre: Int, is_left: Bool }

data World { reaches: List<Reach> }

fn World.below(self, top: Int) -> Int { @reaches[top - 1].drains_to % top }
fn World.metres(self, top: Int) -> Int { @reaches[top - 1].metres }

fn World.above(self, mark: Int) -> List<Int> {
  var tops = List<Int>()
  for top in 1..=@reaches.size {
    if @below(top) == mark { tops.push(top) }
  }

  tops
}

fn World.way_down(self, mark: Int) -> List<Int> {
  var way: List<Int> = [mark]
  if mark > 0 { way.append(@way_down(@below(mark))) }
  way
}

// The first branch at each fork keeps the river's name, which is that of its lowest reach.
fn World.river(self, top: Int) -> Int {
  below = @below(top)
  if below > 0 and @above(below)[0] == top { @river(below) } else { top }
}

fn World.walked(self, outing: Outing) -> List<Cell> {
  mentions = outing.mentions()
  if outing.age < 0 or outing.start > @reaches.size { return [] }
  for mark in mentions {
    if mark > @reaches.size { return [] }
    if outing.is_up and not @way_down(mark).has(outing.start) { return [] }
    if not outing.is_up and not @way_down(outing.start).has(mark) { return [] }
  }

  is_left = outing.is_left_hand != outing.is_up
  var cells = List<Cell>(), at: Int = outing.start
  loop {
    if outing.is_up {
      var tops = @above(at)
      if tops.size > 1 {
        tops.retain(top => mentions.any(mark => @way_down(mark).has(top)))
      }

      if tops.size != 1 { break }
      at = tops[0]
      for metre in 0..@metres(at) { cells.push(Cell { top: at, metre, is_left }) }
    } else {
      if at == 0 { break }
      for metre in reverse 0..@metres(at) { cells.push(Cell { top: at, metre, is_left }) }
      at = @below(at)
    }
  }

  cells.truncate(outing.steps)
  cells
}

// Each gap, as its river, whether it's on the left, and where it starts and ends.
fn World.gaps(self, visited: [Cell]) -> List<(Text, Bool, Int, Int)> {
  var found = List<(Text, Bool, Int, Int)>()
  for river in 1..=@reaches.size {
    for is_left in [true, false] {
      var position = 0, is_in_gap = false
      for top in 1..=@reaches.size {
        if @river(top) != river { continue }
        for metre in 0..@metres(top) {
          was_in_gap = is_in_gap
          is_in_gap = not visited.has(Cell { top, metre, is_left })
          if is_in_gap and not was_in_gap { found.push(("R{river}", is_left, position, position)) }
          position += 1
          if is_in_gap { found[found.size - 1].3 = position }
        }
      }
    }
  }

  found.sorted()
}

fn World.map_text(self) -> Text {
  var text = "river,from,to,metres\n"
  for top in reverse 1..@reaches.size + 1 {
    text.add("R{@river(top)},{top},{@below(top)},{@metres(top)}\n")
  }

  text
}

fn Outing.line(self) -> Text {
  date = today.plus_days(-@age) else panic("that's this year")
  heading = if @is_up { "up" } else { "down" }
  hand = if @is_left_hand { "L" } else { "R" }
  via = if @mentions().is_empty() {
    ""
  } else {
    "via " + @mentions().map(mark => "{mark}").join(" ")
  }

  "{date} {@start} {heading} {@steps}m {hand} {@bags} {via}"
}

test "a survey matches the model" (reaches: [Reach; 6], size: Mark, outings: List<Outing>) {
  world = World { reaches: copy reaches[..max(size, 1)] }
  network = river_map.read(world.map_text())
  survey =
    Survey.of(network, shorthand.read(outings.map(outing => outing.line()).join("\n")), today)
  visited = outings.flat_map(outing => world.walked(outing))
  recent = outings.filter(outing => outing.age <= 1).flat_map(outing => world.walked(outing))

  for top in 1..=world.reaches.size {
    landmark = network.find("{top}") else panic("it's on the map")
    stretch = network.landmarks[landmark].outflow else panic("only 0 is a mouth")
    for bank in Bank.all {
      cells = visited.filter(cell => cell.top == top and cell.is_left == (bank == :left))
      expect survey.covered_metres(network, stretch, bank) == Set.of(cells).size
    }

    // Each walk gives the stretch its exact share of the bags, rounded down or up.
    var bags = 0
    for at, walk in survey.walks {
      outing = outings[at]
      share = walk.placement.pieces
          .find_where(piece => piece.stretch == stretch)
          .map(i => walk.shares.placed[i])
        else 0
      exact = Int(outing.bags) * world.walked(outing).count(cell => cell.top == top)
      expect exact / outing.steps <= share <= exact.ceil_div(outing.steps)
      bags += share
    }

    expect survey.tally(stretch).bags == bags
  }

  expect survey.walks.map(walk => walk.placement.snag is none)
    == outings.map(outing => world.walked(outing).size == outing.steps)

  all_rivers = rivers.list(network)
  for (days, cells) in [(1, recent), (3, visited)] {
    gaps = overdue.longest_gaps(all_rivers, survey, date => overdue.is_recent(date, today, days))
    expect gaps
        .map(gap => (all_rivers[gap.river].name, gap.bank == :left, gap.span.from, gap.span.to))
        .sorted()
      == world.gaps(cells)
  }
}
