// Reads a whole store in the grid's order, a band at a time. A band is one row of tiles.
import ./grid { Grid }
import ./layout { Cell }
import ./rules { Terrain }
import ./slope { Height }
import ./store { Store, reads_match }
import ./tile { Ground }

// Returns the rows of cells in the band with that number.
pub fn rows_of(store: Store, number: Size) -> List<List<Ground>> {
  spec grid = store.catalog.layout
  spec top = number * grid.tile_side
  require number < store.catalog.layout.tiles_down()
  claim if succeeds { result.size == min(grid.tile_side, grid.rows - top) }
  claim every terrain: Terrain {
    if succeeds and reads_match(terrain) and terrain.is_whole() and terrain.layout == grid {
      every at, row in result { terrain.has_row(top + at, row) }
    }
  }

  layout = store.catalog.layout
  var rows =
    List.filled(min(layout.tile_side, layout.rows - number * layout.tile_side), List<Ground>())
  for index in 0..layout.tiles_across() {
    invariant every row in rows { row.size == min(index * grid.tile_side, grid.columns) }
    invariant every terrain: Terrain {
      if reads_match(terrain) and terrain.is_whole() and terrain.layout == grid {
        every at, row in rows {
          every column, ground in row { terrain.at(Cell { column, row: top + at }) == ground }
        }
      }
    }

    id = number * layout.tiles_across() + index
    proof layout.tile_in_band(number, index)
    tile = store.tile(id)
    prove every terrain: Terrain, cell: Cell {
      if reads_match(terrain)
          and terrain.is_whole()
          and terrain.layout == grid
          and tile.extent.has(cell) {
        terrain.at(cell) == tile.get(cell)
      }
    } by {
      rules.tile_has_its_cells(terrain, id, cell)
    }

    tile.add_to_rows(edit rows)
  }

  rows
}

// Passes on each row of cells, from the north. It holds one band at a time.
pub fn each_row<E>(store: Store, handle: fn([Ground]) fails E) {
  for number in 0..store.catalog.layout.tiles_down() {
    for row in rows_of(store, number) { handle(row) }
  }
}

pub fn heights(store: Store) -> Grid<Height> {
  spec grid = store.catalog.layout
  claim every terrain: Terrain {
    if succeeds and reads_match(terrain) and terrain.is_whole() and terrain.layout == grid {
      terrain.has_grid(result)
    }
  }

  var values = List<Height>()
  for number in 0..store.catalog.layout.tiles_down() {
    invariant every terrain: Terrain {
      if reads_match(terrain) and terrain.is_whole() and terrain.layout == grid {
        terrain.starts_with(min(number * grid.tile_side, grid.rows), values)
      }
    }

    for at, row in rows_of(store, number) {
      invariant every terrain: Terrain {
        if reads_match(terrain) and terrain.is_whole() and terrain.layout == grid {
          terrain.starts_with(number * grid.tile_side + at, values)
        }
      }

      values.append(row.map(ground => ground.height))
    }
  }

  Grid { extent: store.catalog.layout.whole(), values }
}
