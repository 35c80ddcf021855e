import ./slope { Direction }

// The two western cells meet at 11,20, and leave the tile to the east. 11,21 is a pit.
fn fork() -> Tile {
  shape: List<(Height, Direction)> = [(9, :east), (5, :east), (8, :northeast), (7, :sink)]
  Tile {
    extent: Extent { left: 10, top: 20, columns: 2, rows: 2 },
    cells: shape.map(((height, direction)) => Ground { height, direction, area: 100 }),
  }
}

fn parcel(column: Int, row: Int, amount: Int, height: Height = 0) -> Parcel {
  Parcel { cell: Cell { column, row }, amount, height }
}

fn areas(tile: Tile) -> List<Int> { tile.cells.map(ground => ground.area) }

test "parcels merge where their courses meet, and leave as one" {
  var tile = fork()
  expect carry(edit tile, [parcel(10, 20, 3), parcel(10, 21, 4)]) == [parcel(12, 20, 7, height: 5)]
  expect areas(tile) == [103, 107, 104, 100]
}

test "a loss and an equal gain go no further than where they meet" {
  var tile = fork()
  expect carry(edit tile, [parcel(10, 20, -3), parcel(10, 21, 3)]).is_empty()
  expect areas(tile) == [97, 100, 103, 100]
}

test "a sink keeps what reaches it" {
  var tile = fork()
  expect carry(edit tile, [parcel(11, 21, 2), parcel(11, 21, -2), parcel(11, 21, 5)]).is_empty()
  expect areas(tile) == [100, 100, 100, 105]
}
