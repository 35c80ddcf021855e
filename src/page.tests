const two_tiles = Layout { columns: 4, rows: 1, tile_side: 2 }

fn first_tile(a: Ground, b: Ground) -> Tile {
  Tile { extent: two_tiles.extent_of(0), cells: [a, b] }
}

fn sample_page() -> List<u8> {
  encode(
    0,
    first_tile(
      Ground { height: 258, direction: :east, area: 1 },
      Ground { height: -2, direction: :sink, area: 1 << 32 },
    ),
  )
}

test "a page reads back as the tile that was written" (
  height: Height,
  direction: Direction,
  area: Size,
) {
  tile =
    first_tile(Ground { height: 0, direction: :sink, area: 1 }, Ground { height, direction, area })
  expect decode(two_tiles, 0, encode(0, tile)) == tile
}

test "the records keep the form that existing stores have" {
  expect sample_page()[..13] == [2, 1, 0, 0, 1, 1, 0, 0, 0, 0, 0, 0, 0]
  expect sample_page()[13..26] == [254, 255, 255, 255, 0, 0, 0, 0, 0, 1, 0, 0, 0]
}

test "a page with any bit flipped is refused" {
  var page = sample_page()
  page[each(0..30)] ^= u8(1) << each(0..8)
  expect decode(two_tiles, 0, page) is none
}

test "a short page, a blank one and another tile's are refused" {
  expect decode(two_tiles, 0, sample_page()[..each(0..30)]) is none
  expect decode(two_tiles, 0, [0; 30]) is none
  expect decode(two_tiles, 1, sample_page()) is none
}

test "each page begins where the last one ends" {
  layout = Layout { columns: 7, rows: 5, tile_side: 3 }
  expect offset(layout, 0) == 0
  for id in 1..layout.tile_count() {
    expect offset(layout, id) == offset(layout, id - 1) + size(layout, id - 1)
  }
}
