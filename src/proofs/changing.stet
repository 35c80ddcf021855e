// What follows from changing one tile of a terrain.
part of rules

pub proof fn with_tile_changes_its_cells(before: Terrain, id: TileId, tile: Tile) {
  require before.is_well_cut(), id <= before.tiles.size, id < before.layout.tile_count()
  require tile.extent == before.layout.extent_of(id)

  spec after = before.with_tile(id, tile)
  claim after.is_well_cut()
  claim every cell: Cell {
    after.at(cell) == if tile.extent.has(cell) { tile.get(cell) } else { before.at(cell) }
  } by {
    layout.tiles_dont_overlap(before.layout, id, cell)
    unfold after.at(cell)
    unfold before.at(cell)
  }

  claim every cell: Cell {
    if tile.extent.has(cell) {
      before.at(cell) == if id < before.tiles.size { before.tiles[id].get(cell) } else { none }
    }
  } by {
    layout.tiles_dont_overlap(before.layout, id, cell)
    unfold before.at(cell)
  }

  claim every cell: Cell {
    after.balance(cell)
      == before.balance(cell) + flow.balance(tile, [], cell) - before.tile_balance(id, cell)
  }
}

// This is the claim of `flow.carry`, seen from the whole terrain.
pub proof fn carrying_keeps_balance(
  before: Terrain,
  id: TileId,
  tile: Tile,
  arriving: [flow.Parcel],
  leaving: [flow.Parcel],
) {
  require before.is_whole(), id < before.tiles.size, flow.has_same_shape(tile, before.tiles[id])
  require every cell: Cell {
    flow.balance(tile, leaving, cell) == flow.balance(before.tiles[id], arriving, cell)
  }

  spec after = before.with_tile(id, tile)
  claim after.is_whole() and after.has_shape_of(before)
  claim every cell: Cell {
    after.balance(cell) + flow.parcels_at(leaving, cell)
      == before.balance(cell) + flow.parcels_at(arriving, cell)
  }

  with_tile_changes_its_cells(before, id, tile)
}

pub proof fn same_shape_runs_downhill(before: Terrain, after: Terrain) {
  require before.runs_downhill(), after.has_shape_of(before)
  claim every cell: Cell { after.runs_downhill_at(cell) }
}

// Whether `after` is `before` with other ground at one cell.
pub spec fn Terrain.differs_at(self, before: Terrain, cell: Cell, ground: Ground) -> Bool {
  @layout == before.layout
    and before.at(cell) is some(was)
    and (every other: Cell {
      @at(other) == if other == cell { ground } else { before.at(other) }
    })
    and every to: Cell {
      @balance(to) == before.balance(to) + flow.share(cell, ground, to) - flow.share(cell, was, to)
    }
}

pub proof fn with_one_cell_changed(before: Terrain, cell: Cell, ground: Ground, tile: Tile) {
  require before.is_whole(), before.layout.has(cell)

  spec id = before.layout.tile_of(cell)

  require tile.extent == before.tiles[id].extent
  require tile.cells == before.tiles[id].cells.with_item_at(tile.extent.slot_of(cell), ground)

  claim before.with_tile(id, tile).differs_at(before, cell, ground)

  with_tile_changes_its_cells(before, id, tile)
  was = before.tiles[id].cells[tile.extent.slot_of(cell)]
  prove every to: Cell {
    flow.balance(tile, [], to)
      == flow.balance(before.tiles[id], [], to)
        + flow.share(cell, ground, to)
        - flow.share(cell, was, to)
  } by {
    flow.changing_one_cell(before.tiles[id], tile, cell, ground, to)
  }
}

// A cell's direction stays right if it and the heights around it stay as they were.
pub proof fn direction_stays_right(before: Terrain, after: Terrain, cell: Cell) {
  require after.layout == before.layout, before.runs_downhill_at(cell)
  require after.direction(cell) == before.direction(cell)
  require every other: Cell {
    if is_near(cell, other) { after.height(other) == before.height(other) }
  }

  claim after.runs_downhill_at(cell)
}

pub spec fn is_near(a: Cell, b: Cell) -> Bool {
  -1 <= a.column - b.column <= 1 and -1 <= a.row - b.row <= 1
}

pub spec fn way_to(from: Cell, to: Cell) -> Direction {
  claim if is_near(from, to) {
    to.column == from.column + result.east_step and to.row == from.row + result.south_step
  }

  if to.row < from.row {
    if to.column < from.column {
      :northwest
    } else if to.column > from.column {
      :northeast
    } else {
      :north
    }
  } else if to.row > from.row {
    if to.column < from.column {
      :southwest
    } else if to.column > from.column {
      :southeast
    } else {
      :south
    }
  } else {
    if to.column < from.column { :west } else if to.column > from.column { :east } else { :sink }
  }
}
