// Works out the directions and totals of a new terrain. It holds one row of tiles at a time, and
// the parcels that are waiting to cross between tiles.
part proofs/surveying

import ./flow { Parcel }
import ./layout { Cell, Extent, Layout, TileId }
import ./new_pages { NewPages }
import ./router { Router }
import ./rules { Terrain }
import ./slope { Direction, Height }
import ./tile { Ground, Tile }

// Writes every page, calling `next_row` once for each row of heights, from the north.
pub fn build<E>(edit pages: NewPages, next_row: fn() -> List<Height> fails E) {
  proved require pages.written.tiles.is_empty()

  // Every cell of a new store has the right direction and total.
  claim if succeeds and pages.reads_agree { pages.written.is_right() }

  var router = Router(pages.layout())
  write_bands(edit pages, edit router, next_row)
  spec surveyed = pages.written
  while router.take_batch() is some((id, parcels)) {
    invariant pages.written.layout == surveyed.layout
      and router.layout == surveyed.layout
      and pages.written.tiles.size == surveyed.tiles.size
    invariant if pages.reads_agree {
      pages.written.is_whole() and pages.written.has_shape_of(surveyed) and every cell: Cell {
        pages.written.balance(cell) + router.owed(cell) == Int(surveyed.layout.has(cell))
      }
    }

    var tile = pages.read(id)
    leaving = flow.carry(edit tile, parcels)
    proof if pages.reads_agree {
      rules.carrying_keeps_balance(pages.written, id, tile, parcels, leaving)
    }

    router.send_all(leaving)
    pages.write(id, tile)
  }

  proof if pages.reads_agree {
    rules.same_shape_runs_downhill(surveyed, pages.written)
    rules.balanced_totals_are_true(pages.written)
  }
}

// Writes every tile, with the totals that it would have if nothing flowed in from the others.
fn write_bands<E>(
  edit pages: NewPages,
  edit router: Router,
  next_row: fn() -> List<Height> fails E,
) {
  proved require pages.written.tiles.is_empty() and router.layout == pages.written.layout
  proved require every cell: Cell { router.owed(cell) == 0 }
  claim if succeeds {
    pages.written.is_whole()
      and pages.written.runs_downhill()
      and has_all_rain(pages.written, router)
  }

  layout = pages.layout()
  var band = List<List<Ground>>(), bands: Size = 0
  var above = List<Height>(), heights = next_row()
  spec var rows = List<List<Height>>() + [heights]
  proof nothing_is_written(pages.written)
  for row in 0..layout.rows {
    spec top = row - band.size

    invariant pages.written.layout == layout and router.layout == layout
    invariant pages.written.is_well_cut() and has_all_rain(pages.written, router)
    invariant pages.written.tiles.size == bands * layout.tiles_across()
    invariant if row < layout.rows {
      top == bands * layout.tile_side and band.size < layout.tile_side
    } else {
      band.is_empty() and bands == layout.tiles_down()
    }

    invariant rows.size == min(row + 1, layout.rows)
      and above == row_at(rows, row - 1)
      and heights == row_at(rows, row)
    invariant every r in 0..row { rows[r].size == layout.columns }
    invariant every r, line in band {
      line.size == layout.columns and is_surveyed(line, rows, top + r)
    }

    invariant every cell: Cell {
      if layout.has(cell) and cell.row < top {
        pages.written.at(cell) is some(ground) and fits(ground, rows, cell)
      }
    }

    is_last = row == layout.rows - 1
    below = if is_last { List<Height>() } else { next_row() }
    spec rows = if is_last { rows } else { rows + [below] }
    band.push(survey_row(layout, above, heights, below))
    if band.size == layout.tile_side or is_last {
      write_band(edit pages, edit router, bands, band)
      bands += 1
      band.clear()
    }

    above = replace(edit heights, below)
  }

  prove every cell: Cell { pages.written.runs_downhill_at(cell) } by {
    fitting_rows_runs_downhill(pages.written, rows, cell)
  }
}

fn survey_row(layout: Layout, above: [Height], heights: [Height], below: [Height]) -> List<Ground> {
  require heights.size == layout.columns
  claim result.size == heights.size and every column, ground in result {
    ground == Ground {
      height: heights[column],
      direction: slope.downhill_in_row(above, heights, below, column),
      area: 0,
    }
  }

  List.filled_by(layout.columns, column => Ground {
    height: heights[column],
    direction: slope.downhill_in_row(above, heights, below, column),
    area: 0,
  })
}

// Cuts a band of rows into the row of tiles with that number.
fn write_band(edit pages: NewPages, edit router: Router, number: Size, band: [List<Ground>]) {
  spec grid = (old pages).written.layout
  spec top = number * grid.tile_side
  proved require pages.written.is_well_cut() and has_all_rain(pages.written, router)
  proved require pages.written.tiles.size == number * grid.tiles_across() and top < grid.rows
  proved require band.size == min(grid.tile_side, grid.rows - top)
  proved require every line in band {
    line.size == grid.columns and every ground in line { ground.area == 0 }
  }

  claim if succeeds {
    pages.written.is_well_cut()
      and has_all_rain(pages.written, router)
      and pages.written.tiles.size == (number + 1) * grid.tiles_across()
  }

  claim if succeeds {
    every cell: Cell {
      if grid.has(cell) and cell.row < top {
        pages.written.at(cell) == (old pages).written.at(cell)
      }
    }
  }

  claim if succeeds {
    every cell: Cell {
      if grid.has(cell) and top <= cell.row < top + band.size {
        has_ground(pages.written, cell, band[cell.row - top][cell.column])
      }
    }
  }

  layout = pages.layout()
  for index in 0..layout.tiles_across() {
    invariant pages.written.layout == grid
      and pages.written.is_well_cut()
      and has_all_rain(pages.written, router)
    invariant pages.written.tiles.size == number * grid.tiles_across() + index

    invariant every cell: Cell {
      if grid.has(cell)
          and top <= cell.row < top + band.size
          and cell.column < index * grid.tile_side {
        has_ground(pages.written, cell, band[cell.row - top][cell.column])
      }
    }

    id = number * layout.tiles_across() + index
    proof grid.tile_in_band(number, index)
    write_tile(edit pages, edit router, id, cut_tile(layout.extent_of(id), band))
  }
}

fn cut_tile(extent: Extent, band: [List<Ground>]) -> Tile {
  proved require band.size == extent.rows
    and every line in band { extent.left + extent.columns <= line.size }
  claim result.extent == extent
  claim every slot, ground in result.cells {
    ground == band[slot / extent.columns][extent.left + slot % extent.columns]
  }

  var cells = List<Ground>()
  for done, row in band {
    invariant cells.size == done * extent.columns

    cells.extend(row[extent.left..extent.left + extent.columns])
  }

  Tile { extent, cells }
}

// Rains on the next tile, and writes it.
fn write_tile(edit pages: NewPages, edit router: Router, id: TileId, take tile: Tile) {
  proved require pages.written.is_well_cut() and has_all_rain(pages.written, router)
  proved require id == pages.written.tiles.size
    and id < pages.written.layout.tile_count()
    and tile.extent == pages.written.layout.extent_of(id)
  proved require every ground in tile.cells { ground.area == 0 }
  claim if succeeds {
    pages.written.is_well_cut()
      and has_all_rain(pages.written, router)
      and pages.written.tiles.size == id + 1
  }

  claim if succeeds {
    every cell: Cell {
      if tile.get(cell) is some(ground) {
        has_ground(pages.written, cell, ground)
      } else {
        pages.written.at(cell) == (old pages).written.at(cell)
      }
    }
  }

  parcels = rain(tile)
  prove every cell: Cell {
    flow.balance(tile, parcels, cell) == Int(tile.extent.has(cell))
  } by {
    prove flow.inflow(tile, cell) == 0
  }

  router.send_all(flow.carry(edit tile, parcels))
  proof rules.with_tile_changes_its_cells(pages.written, id, tile)
  pages.write(id, tile)
}

// Every cell adds 1 to its own total, and to each total downstream.
fn rain(tile: Tile) -> List<Parcel> {
  claim every cell: Cell { flow.parcels_at(result, cell) == Int(tile.extent.has(cell)) } by {
    if tile.extent.has(cell) {
      sum_differs_at(
        result,
        tile.extent.slot_of(cell),
        parcel => if parcel.cell == cell { parcel.amount } else { 0 },
        _ => 0,
      )
    }
  }

  List.filled_by(tile.cells.size, slot => Parcel {
    cell: tile.extent.cell_at(slot),
    amount: 1,
    height: tile.cells[slot].height,
  })
}
