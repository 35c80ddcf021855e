// What follows from counting along courses.
part of rules

// How many cells on the course from `source` pass the test.
spec fn Terrain.along(self, source: Cell, is_counted: fn(Cell) -> Bool) -> Int {
  @layout.cells().sum(cell => Int(is_counted(cell) and @drains_through(source, cell)))
}

proof fn course_descends(terrain: Terrain, from: Cell, to: Cell) {
  decreases terrain.elevation(from)
  claim if terrain.drains_through(from, to) { terrain.elevation(to) <= terrain.elevation(from) }

  if terrain.receiver(from) is some(next) and terrain.elevation(next) < terrain.elevation(from) {
    course_descends(terrain, next, to)
  }
}

// A course is its first cell, and then the course from the next, which never comes back to it.
proof fn first_step(terrain: Terrain, source: Cell, is_counted: fn(Cell) -> Bool) {
  require terrain.runs_downhill(), terrain.layout.has(source)
  claim terrain.along(source, is_counted)
    == Int(is_counted(source))
      + if terrain.receiver(source) is some(next) { terrain.along(next, is_counted) } else { 0 }

  water_only_falls(terrain, source)
  if terrain.receiver(source) is some(next) {
    course_descends(terrain, next, source)
    layout.sum_differs_at_cell(
      terrain.layout.whole(),
      source,
      cell => Int(is_counted(cell) and terrain.drains_through(source, cell)),
      cell => Int(is_counted(cell) and terrain.drains_through(next, cell)),
    )
  } else {
    layout.sum_of_one_cell(
      terrain.layout.whole(),
      source,
      cell => Int(is_counted(cell) and terrain.drains_through(source, cell)),
    )
  }
}

proof fn reaches_one_sink(terrain: Terrain, source: Cell) {
  require terrain.is_whole(), terrain.runs_downhill(), terrain.layout.has(source)
  decreases terrain.elevation(source)
  claim terrain.along(source, cell => terrain.sinks_at(cell)) == 1

  first_step(terrain, source, cell => terrain.sinks_at(cell))
  water_only_falls(terrain, source)
  if terrain.receiver(source) is some(next) { reaches_one_sink(terrain, next) }
}

// Adding up the land above some cells is the same as counting them along every course.
proof fn weigh_upstream(terrain: Terrain, is_counted: fn(Cell) -> Bool) {
  spec cells = terrain.layout.cells()
  claim cells.sum(cell => if is_counted(cell) { terrain.upstream(cell) } else { 0 })
    == cells.sum(source => terrain.along(source, is_counted))

  sum_by_rows_or_columns(
    cells,
    cells,
    (cell, source) => Int(is_counted(cell) and terrain.drains_through(source, cell)),
    cell => if is_counted(cell) { terrain.upstream(cell) } else { 0 },
    source => terrain.along(source, is_counted),
  )
}

spec fn Terrain.feeds(self, from: Cell, to: Cell) -> Bool { @receiver(from) == to }

// A course passes through a cell if it starts there, or passes through one cell that feeds it.
proof fn enters_once(terrain: Terrain, source: Cell, to: Cell) {
  require terrain.runs_downhill(), terrain.layout.has(source)
  decreases terrain.elevation(source)
  claim Int(terrain.drains_through(source, to))
    == Int(source == to) + terrain.along(source, cell => terrain.feeds(cell, to))

  first_step(terrain, source, cell => terrain.feeds(cell, to))
  water_only_falls(terrain, source)
  if terrain.receiver(source) is some(next) {
    enters_once(terrain, next, to)
    course_descends(terrain, next, source)
  }
}

spec fn Terrain.fed_upstream(self, to: Cell) -> Int {
  @layout.cells().sum(cell => if @feeds(cell, to) { @upstream(cell) } else { 0 })
}

spec fn Terrain.inflow(self, to: Cell) -> Int {
  @layout.cells().sum(cell => if @feeds(cell, to) { @area(cell) } else { 0 })
}

// The land above a cell is the cell itself, and the land above those that feed it.
proof fn upstream_splits(terrain: Terrain, to: Cell) {
  require terrain.runs_downhill(), terrain.layout.has(to)
  claim terrain.upstream(to) == 1 + terrain.fed_upstream(to)

  cells = terrain.layout.cells()
  weigh_upstream(terrain, cell => terrain.feeds(cell, to))
  prove every source in cells {
    Int(terrain.drains_through(source, to))
      == Int(source == to) + terrain.along(source, cell => terrain.feeds(cell, to))
  } by {
    enters_once(terrain, source, to)
  }

  layout.sum_differs_at_cell(
    terrain.layout.whole(),
    to,
    source => Int(terrain.drains_through(source, to)),
    source => terrain.along(source, cell => terrain.feeds(cell, to)),
  )
}

// What the cell `from` adds to the balance of `to`.
spec fn Terrain.share(self, from: Cell, to: Cell) -> Int {
  (if from == to { @area(from) } else { 0 }) - if @feeds(from, to) { @area(from) } else { 0 }
}

proof fn shares_add_up(terrain: Terrain, extent: layout.Extent, to: Cell) {
  claim extent.cells().sum(from => terrain.share(from, to))
    == (if extent.has(to) { terrain.area(to) } else { 0 })
      - extent.cells().sum(from => if terrain.feeds(from, to) { terrain.area(from) } else { 0 })

  layout.sum_of_one_cell(extent, to, from => if from == to { terrain.area(from) } else { 0 })
}

// A tile has the terrain's cells.
pub proof fn tile_has_its_cells(terrain: Terrain, id: TileId, cell: Cell) {
  require terrain.is_well_cut(), id < terrain.tiles.size
  claim terrain.tiles[id].extent.has(cell)
    == (terrain.layout.has(cell) and terrain.layout.tile_of(cell) == id)
  claim if terrain.tiles[id].extent.has(cell) { terrain.at(cell) == terrain.tiles[id].get(cell) }
}

proof fn tile_balance_is_shares(terrain: Terrain, id: TileId, to: Cell) {
  require terrain.is_whole(), id < terrain.tiles.size

  spec tile = terrain.tiles[id]
  claim flow.balance(tile, [], to) == tile.extent.cells().sum(from => terrain.share(from, to))

  shares_add_up(terrain, tile.extent, to)
  tile_has_its_cells(terrain, id, to)
  prove every slot, from in tile.extent.cells() {
    flow.sent(tile, slot, to) == if terrain.feeds(from, to) { terrain.area(from) } else { 0 }
  } by {
    tile_has_its_cells(terrain, id, from)
  }

  prove flow.inflow(tile, to)
    == tile.extent.cells().sum(from => if terrain.feeds(from, to) { terrain.area(from) } else { 0 })
}

proof fn balance_is_total_less_inflow(terrain: Terrain, to: Cell) {
  require terrain.is_whole()
  claim terrain.balance(to) == terrain.area(to) - terrain.inflow(to)

  prove every id in 0..terrain.layout.tile_count() {
    terrain.tile_balance(id, to)
      == terrain.layout.extent_of(id).cells().sum(from => terrain.share(from, to))
  } by {
    tile_balance_is_shares(terrain, id, to)
  }

  layout.sum_by_tiles(
    terrain.layout,
    from => terrain.share(from, to),
    id => terrain.tile_balance(id, to),
  )
  prove terrain.balance(to)
    == range_list(0, terrain.tiles.size).sum(id => terrain.tile_balance(id, to))
  shares_add_up(terrain, terrain.layout.whole(), to)
}

pub spec fn Terrain.tile_balance(self, id: Int, to: Cell) -> Int {
  if 0 <= id < @tiles.size { flow.balance(@tiles[id], [], to) } else { 0 }
}

// This goes from the highest cell down.
proof fn total_is_true(terrain: Terrain, to: Cell) {
  require terrain.is_whole(), terrain.runs_downhill(), terrain.is_balanced(), terrain.layout.has(to)
  decreases 2_000_000_000 - terrain.elevation(to)
  claim terrain.area(to) == terrain.upstream(to)

  prove every from in terrain.layout.cells() {
    if terrain.feeds(from, to) { terrain.area(from) == terrain.upstream(from) }
  } by {
    water_only_falls(terrain, from)
    total_is_true(terrain, from)
  }

  prove terrain.inflow(to) == terrain.fed_upstream(to)

  upstream_splits(terrain, to)
  balance_is_total_less_inflow(terrain, to)
}

proof fn true_total_balances(terrain: Terrain, to: Cell) {
  require terrain.is_right()
  claim terrain.balance(to) == Int(terrain.layout.has(to))

  balance_is_total_less_inflow(terrain, to)
  if terrain.layout.has(to) {
    prove terrain.inflow(to) == terrain.fed_upstream(to)
    upstream_splits(terrain, to)
  } else {
    nothing_leaves(terrain, to)
  }
}

// What flows into `to` from its neighbor in that direction.
pub spec fn Terrain.inflow_from(self, to: Cell, way: Direction) -> Int {
  if @layout.has(to) and @feeds(to.step(way), to) { @area(to.step(way)) } else { 0 }
}

pub proof fn only_neighbors_feed(terrain: Terrain, to: Cell) {
  require terrain.is_whole(), terrain.layout.has(to)
  claim terrain.balance(to)
    == terrain.area(to) - Direction.all[..8].sum(way => terrain.inflow_from(to, way))

  balance_is_total_less_inflow(terrain, to)
  (ways, cells) = (Direction.all[..8], terrain.layout.cells())
  prove every way in ways {
    terrain.inflow_from(to, way) == cells.sum(from => terrain.inflow_by(to, way, from))
  } by {
    layout.sum_of_one_cell(
      terrain.layout.whole(),
      to.step(way),
      from => terrain.inflow_by(to, way, from),
    )
  }

  prove every from in cells {
    (if terrain.feeds(from, to) { terrain.area(from) } else { 0 })
      == ways.sum(way => terrain.inflow_by(to, way, from))
  } by {
    feeds_one_way(terrain, to, from)
  }

  sum_by_rows_or_columns(
    ways,
    cells,
    (way, from) => terrain.inflow_by(to, way, from),
    way => terrain.inflow_from(to, way),
    from => if terrain.feeds(from, to) { terrain.area(from) } else { 0 },
  )
}

spec fn Terrain.inflow_by(self, to: Cell, way: Direction, from: Cell) -> Int {
  if @layout.has(to) and from == to.step(way) and @feeds(from, to) { @area(from) } else { 0 }
}

proof fn feeds_one_way(terrain: Terrain, to: Cell, from: Cell) {
  require terrain.layout.has(to)
  claim (if terrain.feeds(from, to) { terrain.area(from) } else { 0 })
    == Direction.all[..8].sum(way => terrain.inflow_by(to, way, from))
}

// Nothing flows off the grid, so it's enough to look at the cells on it.
pub proof fn right_if_each_cell_is(terrain: Terrain) {
  require terrain.is_whole()
  require every cell: Cell {
    if terrain.layout.has(cell) {
      terrain.runs_downhill_at(cell) and terrain.balance(cell) == 1
    }
  }

  claim terrain.is_right()

  prove every cell: Cell {
    if not terrain.layout.has(cell) { terrain.balance(cell) == 0 }
  } by {
    nothing_leaves(terrain, cell)
  }

  balanced_totals_are_true(terrain)
}

proof fn nothing_leaves(terrain: Terrain, to: Cell) {
  require terrain.is_whole(), terrain.runs_downhill(), not terrain.layout.has(to)
  claim terrain.balance(to) == 0

  balance_is_total_less_inflow(terrain, to)
  prove every from in terrain.layout.cells() { not terrain.feeds(from, to) } by {
    water_only_falls(terrain, from)
  }

  prove terrain.inflow(to) == 0
}
