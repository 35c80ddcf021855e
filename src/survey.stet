// Works out the directions and totals of a new terrain. It holds one row of tiles at a time, and
// the parcels that are waiting to cross between tiles.
import ./flow { Parcel }
import ./layout { Cell, Layout, TileId }
import ./new_pages { NewPages }
import ./router { Router }
import ./slope { Direction, Height }
import ./tile { Ground, Tile }

// Fills `pages`, calling `next_row` once for each row of heights, from the north.
pub fn build<E>(edit pages: NewPages, next_row: fn() -> List<Height> fails E) {
  layout = pages.layout()
  var router = Router(layout), band = List<List<Ground>>()
  var above = List<Height>(), heights = next_row()
  for row in 0..layout.rows {
    is_last = row == layout.rows - 1
    below = if is_last { List<Height>() } else { next_row() }
    band.push(List.filled_by(layout.columns, column => Ground {
      height: heights[column],
      direction: slope.downhill_in_row(above, heights, below, column),
      area: 0,
    }))

    if band.size == layout.tile_side or is_last {
      first = layout.tile_of(Cell { column: 0, row })
      for id in first..first + layout.tiles_across() {
        var tile = cut_tile(layout, id, band)
        router.send_all(flow.carry(edit tile, rain(tile)))
        pages.write(id, tile)
      }

      band.clear()
    }

    above = replace(edit heights, below)
  }

  while router.take_batch() is some((id, parcels)) {
    var tile = pages.read(id)
    router.send_all(flow.carry(edit tile, parcels))
    pages.write(id, tile)
  }
}

fn cut_tile(layout: Layout, id: TileId, band: [List<Ground>]) -> Tile {
  extent = layout.extent_of(id)
  var cells = List<Ground>()
  for row in band { cells.extend(row[extent.left..extent.left + extent.columns]) }
  Tile { extent, cells }
}

// Every cell adds 1 to its own total, and to each total downstream.
fn rain(tile: Tile) -> List<Parcel> {
  List.filled_by(tile.cells.size, slot => Parcel {
    cell: tile.extent.cell_at(slot),
    amount: 1,
    height: tile.cells[slot].height,
  })
}
