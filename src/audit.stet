// Checks a whole store against the rules, a few rows at a time.
//
// Water only runs downhill, so no course loops. If every total is 1 more than all that flows into
// its cell, then every total is the true count.
import ./bands
import ./failures { Damaged }
import ./layout { Cell }
import ./rules { Terrain }
import ./slope { Direction }
import ./store { Store, reads_match }
import ./tile { Ground }

// How many sinks there are, and what their totals add up to.
pub data SinkTally { count: Int = 0, area: Int = 0 }

pub fn check(store: Store) -> SinkTally {
  // A terrain that passes keeps rules 1 to 3.
  claim every terrain: Terrain {
    if succeeds and holds_whole_terrain(store, terrain) { terrain.is_right() }
  }

  layout = store.catalog.layout
  var sinks = SinkTally {}, rows_read: Size = 0
  var above = List<Ground>(), cells = List<Ground>()
  for number in 0..layout.tiles_down() {
    invariant rows_read == min(number * layout.tile_side, layout.rows)
    invariant every terrain: Terrain {
      if holds_whole_terrain(store, terrain) { is_checked(terrain, rows_read - 1, above, cells) }
    }

    band = bands.rows_of(store, number)
    for at, below in band {
      invariant rows_read == number * layout.tile_side + at

      check_row(rows_read - 1, above, cells, below, edit sinks)
      above = replace(edit cells, below)
      rows_read += 1
    }
  }

  check_row(rows_read - 1, above, cells, [], edit sinks)
  prove every terrain: Terrain {
    if holds_whole_terrain(store, terrain) { terrain.is_right() }
  } by {
    rules.right_if_each_cell_is(terrain)
  }

  if sinks.area != store.catalog.layout.cell_count() {
    fail Damaged { reason: "the totals at the sinks don't add up to the number of cells" }
  }

  check_culverts(store)
  sinks
}

fn check_culverts(store: Store) {
  layout = store.catalog.layout
  for id, entries in store.catalog.culverts.entry_list()
      .group_by(entry => layout.tile_of(entry.value.cell)) {
    tile = store.tile(id)
    for entry in entries {
      if entry.value.area != tile.at(entry.value.cell).area {
        fail Damaged { reason: "culvert {entry.key} doesn't have its cell's total" }
      }
    }
  }
}

fn check_row(row: Int, above: [Ground], cells: [Ground], below: [Ground], edit sinks: SinkTally) {
  // It passes the row just if all its cells are right.
  claim every terrain: Terrain {
    if has_rows(terrain, row, above, cells, below) {
      succeeds == every cell: Cell {
        if cell.row == row { is_right_at(terrain, cell) }
      }
    }
  }

  for column, ground in cells {
    invariant every terrain: Terrain, cell: Cell {
      if has_rows(terrain, row, above, cells, below) and cell.row == row and cell.column < column {
        is_right_at(terrain, cell)
      }
    }

    cell = Cell { column, row }
    (neighbors, inflow) = surroundings(cell, above, cells, below)
    if ground.direction != slope.downhill(ground.height, neighbors) {
      fail Damaged { reason: "cell {cell} has the wrong direction" }
    }

    if ground.area != 1 + inflow {
      fail Damaged { reason: "cell {cell} has a total of {ground.area}, but {1 + inflow} reach it" }
    }

    if ground.direction == :sink {
      sinks.count += 1
      sinks.area += ground.area
    }
  }
}

// Returns the heights of a cell's neighbors, and how much land they send it.
inline fn surroundings(
  cell: Cell,
  above: [Ground],
  cells: [Ground],
  below: [Ground],
) -> (slope.Neighbors, Int) {
  claim every terrain: Terrain {
    if has_rows(terrain, cell.row, above, cells, below) and terrain.layout.has(cell) {
      result.0 == terrain.neighbors(cell) and terrain.balance(cell) == terrain.area(cell) - result.1
    }
  } by {
    if terrain.is_whole() and terrain.layout.has(cell) { rules.only_neighbors_feed(terrain, cell) }
  }

  var neighbors: slope.Neighbors = [none; 8], inflow = 0
  for index in 0..8 {
    invariant every terrain: Terrain {
      if has_rows(terrain, cell.row, above, cells, below) and terrain.layout.has(cell) {
        inflow == Direction.all[..index].sum(way => terrain.inflow_from(cell, way))
          and every done in 0..index {
            neighbors[done] == terrain.height(cell.step(Direction.all[done]))
          }
      }
    }

    way = Direction.all[index]
    line = if way.south_step < 0 { above } else if way.south_step > 0 { below } else { cells }
    prove every terrain: Terrain {
      if has_rows(terrain, cell.row, above, cells, below) and terrain.layout.has(cell) {
        terrain.at(cell.step(way)) == line.get(cell.column + way.east_step)
      }
    }

    neighbor = line.get(cell.column + way.east_step) else continue
    neighbors[index] = neighbor.height
    if is_opposite(neighbor.direction, way) { inflow += neighbor.area }
  }

  (neighbors, inflow)
}

fn is_opposite(a: Direction, b: Direction) -> Bool {
  a.east_step == -b.east_step and a.south_step == -b.south_step
}

spec fn holds_whole_terrain(store: Store, terrain: Terrain) -> Bool {
  terrain.layout == store.catalog.layout and terrain.is_whole() and reads_match(terrain)
}

spec fn is_right_at(terrain: Terrain, cell: Cell) -> Bool {
  not terrain.layout.has(cell) or (terrain.runs_downhill_at(cell) and terrain.balance(cell) == 1)
}

spec fn has_rows(
  terrain: Terrain,
  row: Int,
  above: [Ground],
  cells: [Ground],
  below: [Ground],
) -> Bool {
  terrain.is_whole()
    and terrain.has_row(row - 1, above)
    and terrain.has_row(row, cells)
    and terrain.has_row(row + 1, below)
}

// Whether `cells` is that row, and those before it are right.
spec fn is_checked(terrain: Terrain, row: Int, above: [Ground], cells: [Ground]) -> Bool {
  terrain.has_row(row - 1, above) and terrain.has_row(row, cells) and every cell: Cell {
    if cell.row < row { is_right_at(terrain, cell) }
  }
}
