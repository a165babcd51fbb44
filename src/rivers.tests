import ./river_map

test "a river runs through its forks, and two that only share a name stay apart" {
  network = river_map.read("river,from,to,metres\nA,c,b,5\na,b,m,7\nB,x,b,1\nB,y,c,2", mouths: 1)
  expect list(network).map(river => (river.name, river.metres)) == [("a", 12), ("B", 1), ("B", 2)]
}
