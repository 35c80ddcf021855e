// What follows from changing one tile of a terrain.
part of rules

pub proof fn with_tile_changes_its_cells(before: Terrain, id: TileId, tile: Tile) {
  require before.is_well_cut(), id <= before.tiles.size, id < before.layout.tile_count()
  require tile.extent == before.layout.extent_of(id)

  spec after = before.with_tile(id, tile)
  claim after.is_well_cut()
  claim every cell: Cell {
    after.at(cell) == if tile.extent.has(cell) { tile.get(cell) } else { before.at(cell) }
  } by {
    layout.tiles_dont_overlap(before.layout, id, cell)
    unfold after.at(cell)
    unfold before.at(cell)
  }

  claim every cell: Cell {
    if tile.extent.has(cell) {
      before.at(cell) == if id < before.tiles.size { before.tiles[id].get(cell) } else { none }
    }
  } by {
    layout.tiles_dont_overlap(before.layout, id, cell)
    unfold before.at(cell)
  }

  claim every cell: Cell {
    after.balance(cell)
      == before.balance(cell) + flow.balance(tile, [], cell) - before.tile_balance(id, cell)
  }
}

// This is the claim of `flow.carry`, seen from the whole terrain.
pub proof fn carrying_keeps_balance(
  before: Terrain,
  id: TileId,
  tile: Tile,
  arriving: [flow.Parcel],
  leaving: [flow.Parcel],
) {
  require before.is_whole(), id < before.tiles.size, flow.has_same_shape(tile, before.tiles[id])
  require every cell: Cell {
    flow.balance(tile, leaving, cell) == flow.balance(before.tiles[id], arriving, cell)
  }

  spec after = before.with_tile(id, tile)
  claim after.is_whole() and after.has_shape_of(before)
  claim every cell: Cell {
    after.balance(cell) + flow.parcels_at(leaving, cell)
      == before.balance(cell) + flow.parcels_at(arriving, cell)
  }

  with_tile_changes_its_cells(before, id, tile)
}

pub proof fn same_shape_runs_downhill(before: Terrain, after: Terrain) {
  require before.runs_downhill(), after.has_shape_of(before)
  claim every cell: Cell { after.runs_downhill_at(cell) } by {
    prove before.runs_downhill_at(cell)
    if after.layout.has(cell) { prove after.neighbors(cell) == before.neighbors(cell) }
  }
}
