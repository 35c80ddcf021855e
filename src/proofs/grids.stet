// Lemmas about tiles, and about sums over a grid's cells.
part of layout

// A tile's extent has just the cells that are looked up in that tile.
pub proof fn tiles_dont_overlap(grid: Layout, id: TileId, cell: Cell) {
  require id < grid.tile_count()
  claim grid.extent_of(id).has(cell) == (grid.has(cell) and grid.tile_of(cell) == id)

  if grid.extent_of(id).has(cell) {
    prove cell.column / grid.tile_side == id % grid.tiles_across()
  }
}

pub proof fn sum_differs_at_cell(extent: Extent, at: Cell, f: fn(Cell) -> Int, g: fn(Cell) -> Int) {
  require extent.has(at),
    every cell: Cell {
      if extent.has(cell) and cell != at { f(cell) == g(cell) }
    }

  claim extent.cells().sum(f) - f(at) == extent.cells().sum(g) - g(at)

  sum_differs_at(extent.cells(), extent.slot_of(at), f, g)
}

pub proof fn sum_of_one_cell(extent: Extent, at: Cell, f: fn(Cell) -> Int) {
  require every cell: Cell {
    if extent.has(cell) and cell != at { f(cell) == 0 }
  }

  claim extent.cells().sum(f) == if extent.has(at) { f(at) } else { 0 }

  if extent.has(at) { sum_differs_at_cell(extent, at, f, _ => 0) }
}

// A sum over the grid can be made a tile at a time.
pub proof fn sum_by_tiles(grid: Layout, f: fn(Cell) -> Int, subtotal: fn(Int) -> Int) {
  require every id in 0..grid.tile_count() { subtotal(id) == grid.extent_of(id).cells().sum(f) }
  claim range_list(0, grid.tile_count()).sum(subtotal) == grid.cells().sum(f)

  ids = range_list(0, grid.tile_count())
  prove every id in 0..grid.tile_count() {
    subtotal(id) == grid.cells().sum(cell => if grid.is_in_tile(cell, id) { f(cell) } else { 0 })
  } by {
    sum_over_tile(grid, id, f)
  }

  prove every cell in grid.cells() {
    f(cell) == ids.sum(id => if grid.is_in_tile(cell, id) { f(cell) } else { 0 })
  } by {
    sum_differs_at(
      ids,
      grid.tile_of(cell),
      id => if grid.is_in_tile(cell, id) { f(cell) } else { 0 },
      _ => 0,
    )
  }

  sum_by_rows_or_columns(
    ids,
    grid.cells(),
    (id, cell) => if grid.is_in_tile(cell, id) { f(cell) } else { 0 },
    subtotal,
    f,
  )
}

spec fn Layout.is_in_tile(self, cell: Cell, id: Int) -> Bool { @has(cell) and @tile_of(cell) == id }

proof fn sum_over_tile(grid: Layout, id: TileId, f: fn(Cell) -> Int) {
  require id < grid.tile_count()
  claim grid.extent_of(id).cells().sum(f)
    == grid.cells().sum(cell => if grid.is_in_tile(cell, id) { f(cell) } else { 0 })

  extent = grid.extent_of(id)
  prove every a in extent.cells() {
    f(a) == grid.cells().sum(b => if a == b { f(a) } else { 0 })
  } by {
    sum_of_one_cell(grid.whole(), a, b => if a == b { f(a) } else { 0 })
  }

  prove every b in grid.cells() {
    (if grid.is_in_tile(b, id) { f(b) } else { 0 })
      == extent.cells().sum(a => if a == b { f(a) } else { 0 })
  } by {
    tiles_dont_overlap(grid, id, b)
    sum_of_one_cell(extent, b, a => if a == b { f(a) } else { 0 })
  }

  sum_by_rows_or_columns(
    extent.cells(),
    grid.cells(),
    (a, b) => if a == b { f(a) } else { 0 },
    f,
    cell => if grid.is_in_tile(cell, id) { f(cell) } else { 0 },
  )
}

// Where the tile at `index` in a row of tiles lies.
pub proof fn Layout.tile_in_band(self, band: Size, index: Size) {
  require band * @tile_side < @rows, index < @tiles_across()

  spec id = band * @tiles_across() + index
  claim id < @tile_count() and index * @tile_side < @columns
  claim @extent_of(id) == Extent {
    left: index * @tile_side,
    top: band * @tile_side,
    columns: min(@tile_side, @columns - index * @tile_side),
    rows: min(@tile_side, @rows - band * @tile_side),
  }
}

pub proof fn Layout.tiles_lie_in_order(self, earlier: TileId, later: TileId) {
  require earlier < later < @tile_count()
  decreases later
  claim @cells_before(earlier) + @extent_of(earlier).cell_count() <= @cells_before(later)

  @tiles_lie_end_to_end(later - 1)
  if earlier < later - 1 { @tiles_lie_in_order(earlier, later - 1) }
}

proof fn Layout.tiles_lie_end_to_end(self, id: TileId) {
  require id + 1 < @tile_count()
  claim @cells_before(id) + @extent_of(id).cell_count() == @cells_before(id + 1)

  (band, index) = (id / @tiles_across(), id % @tiles_across())
  @tile_in_band(band, index)
  if index + 1 < @tiles_across() {
    @tile_in_band(band, index + 1)
  } else {
    @tile_in_band(band + 1, 0)
  }
}
