import ./river_map { read_rows }

test "a river runs through its forks, and two that only share a name stay apart" {
  network = read_rows("A,c,b,5\na,b,m,7\nB,x,b,1\nB,y,c,2")
  expect list(network).map(river => (river.name, river.metres)) == [("a", 12), ("B", 1), ("B", 2)]
}
