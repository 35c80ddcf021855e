test "a pit, a flat and a lone cell are sinks" {
  expect downhill(5, [6, 7, 8, 9, 6, 7, 8, 9]) == :sink
  expect downhill(5, [5, 5, 5, 5, 5, 5, 5, 5]) == :sink
  expect downhill(5, [none, none, none, none, none, none, none, none]) == :sink
}

test "a diagonal has to drop √2 times as far to win" {
  expect downhill(1000, [1000, 859, 900, 1000, 1000, 1000, 1000, 1000]) == :east
  expect downhill(1000, [1000, 858, 900, 1000, 1000, 1000, 1000, 1000]) == :northeast
}

test "a tie goes to the first neighbor clockwise from north" {
  expect downhill(5, [4, 4, 4, 4, 4, 4, 4, 4]) == :north
  expect downhill(5, [none, none, 5, 5, 4, 5, 4, none]) == :south
  expect downhill(5, [5, 5, 5, 1, 5, 1, 5, 1]) == :southeast
}

test "the greatest drops are still compared exactly" {
  low = -1_000_000_000
  expect downhill(1_000_000_000, [low + 1, low, low, low, none, none, none, none]) == :east
}
