fn read_rows(rows: Str) -> Network { read("river,from,to,metres\n{rows}") }

fn Network.flows(self, from: Str, to: Str) -> Bool {
  @is_at_or_above(@find(from) else panic("no {from}"), @find(to) else panic("no {to}"))
}

test "rows join up in any order, and names in any case" {
  network = read_rows("Otter,Étang,FORK,50\nAlder, fork ,quay,70\nAlder,weir,fork,60\nWye,a,b,1")
  expect network.stretches.map(stretch => Int(stretch.metres)).sorted() == [1, 50, 60, 70]
  expect network.flows("étang", "quay") and network.flows("weir", "weir")
  expect not network.flows("quay", "weir") and not network.flows("weir", "étang")
  expect not network.flows("a", "quay") and network.find("mill") is none
}

test "a map that isn't a branching river is refused" {
  expect read_rows("") fails :empty
  expect read_rows("A,x,y,1\nB,X,z,1") fails :splits("X")
  expect read_rows("A,x,x,1") fails :circles("x")
  expect read_rows("A,a,b,1\nB,z,x,1\nB,x,y,1\nB,y,x,1") fails :circles("z")
  expect read_rows("A,f,m,1\nA,x,f,1\na,y,f,1") fails :two_main_branches("A", "f")
}

test "a bad cell is refused" {
  row = each("A,x,y,0", "A,x,y,1.5", "A,old mill,y,1", "A,x,y#2,1", "A,,y,1", " ,x,y,1", "A,x,y")
  expect read_rows(row) fails :malformed(_)
}
