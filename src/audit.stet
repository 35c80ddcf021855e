// Checks a whole store against the rules, a few rows at a time.
//
// Water only runs downhill, so no course loops. If every total is 1 more than all that flows into
// its cell, then every total is the true count.
import ./failures { Damaged }
import ./layout { Cell }
import ./rules { Terrain }
import ./slope { Direction }
import ./store { Store }
import ./tile { Ground }

// How many sinks there are, and what their totals add up to.
pub data SinkTally { count: Int = 0, area: Int = 0 }

pub fn check(terrain: Store) -> SinkTally {
  // A terrain that passes keeps rules 1 to 3.
  claim every stored: Terrain {
    if succeeds and holds_whole_terrain(terrain, stored) { stored.is_right() }
  }

  layout = terrain.catalog.layout
  var sinks = SinkTally {}, rows_read: Size = 0
  var above = List<Ground>(), cells = List<Ground>()
  for number in 0..layout.tiles_down() {
    invariant rows_read == min(number * layout.tile_side, layout.rows)
    invariant every stored: Terrain {
      if holds_whole_terrain(terrain, stored) { is_checked(stored, rows_read - 1, above, cells) }
    }

    band = terrain.band(number)
    for at, below in band {
      invariant rows_read == number * layout.tile_side + at

      check_row(rows_read - 1, above, cells, below, edit sinks)
      above = replace(edit cells, below)
      rows_read += 1
    }
  }

  check_row(rows_read - 1, above, cells, [], edit sinks)
  prove every stored: Terrain {
    if holds_whole_terrain(terrain, stored) { stored.is_right() }
  } by {
    rules.right_if_each_cell_is(stored)
  }

  if sinks.area != terrain.catalog.layout.cell_count() {
    fail Damaged { reason: "the totals at the sinks don't add up to the number of cells" }
  }

  check_culverts(terrain)
  sinks
}

fn check_culverts(terrain: Store) {
  layout = terrain.catalog.layout
  for id, entries in terrain.catalog.culverts.entry_list()
      .group_by(entry => layout.tile_of(entry.value.cell)) {
    tile = terrain.tile(id)
    for entry in entries {
      if entry.value.area != tile.at(entry.value.cell).area {
        fail Damaged { reason: "culvert {entry.key} doesn't have its cell's total" }
      }
    }
  }
}

fn check_row(row: Int, above: [Ground], cells: [Ground], below: [Ground], edit sinks: SinkTally) {
  // It passes the row just if all its cells are right.
  claim every stored: Terrain {
    if has_rows(stored, row, above, cells, below) {
      succeeds == every cell: Cell {
        if cell.row == row { is_right_at(stored, cell) }
      }
    }
  }

  for column, ground in cells {
    invariant every stored: Terrain, cell: Cell {
      if has_rows(stored, row, above, cells, below) and cell.row == row and cell.column < column {
        is_right_at(stored, cell)
      }
    }

    cell = Cell { column, row }
    (neighbors, inflow) = surroundings(cell, above, cells, below)
    if ground.direction != slope.downhill(ground.height, neighbors) {
      fail Damaged { reason: "cell {cell} has the wrong direction" }
    }

    if ground.area != 1 + inflow {
      fail Damaged { reason: "cell {cell} has a total of {ground.area}, but {1 + inflow} reach it" }
    }

    if ground.direction == :sink {
      sinks.count += 1
      sinks.area += ground.area
    }
  }
}

// Returns the heights of a cell's neighbors, and how much land they send it.
inline fn surroundings(
  cell: Cell,
  above: [Ground],
  cells: [Ground],
  below: [Ground],
) -> (slope.Neighbors, Int) {
  claim every stored: Terrain {
    if has_rows(stored, cell.row, above, cells, below) and stored.layout.has(cell) {
      result.0 == stored.neighbors(cell) and stored.balance(cell) == stored.area(cell) - result.1
    }
  } by {
    if stored.is_whole() and stored.layout.has(cell) { rules.only_neighbors_feed(stored, cell) }
  }

  var neighbors: slope.Neighbors = [none; 8], inflow = 0
  for index in 0..8 {
    invariant every stored: Terrain {
      if has_rows(stored, cell.row, above, cells, below) and stored.layout.has(cell) {
        inflow == Direction.all[..index].sum(way => stored.inflow_from(cell, way))
          and every done in 0..index {
            neighbors[done] == stored.height(cell.step(Direction.all[done]))
          }
      }
    }

    way = Direction.all[index]
    line = if way.south_step < 0 { above } else if way.south_step > 0 { below } else { cells }
    prove every stored: Terrain {
      if has_rows(stored, cell.row, above, cells, below) and stored.layout.has(cell) {
        stored.at(cell.step(way)) == line.get(cell.column + way.east_step)
      }
    }

    neighbor = line.get(cell.column + way.east_step) else continue
    neighbors[index] = neighbor.height
    if is_opposite(neighbor.direction, way) { inflow += neighbor.area }
  }

  (neighbors, inflow)
}

fn is_opposite(a: Direction, b: Direction) -> Bool {
  a.east_step == -b.east_step and a.south_step == -b.south_step
}

spec fn holds_whole_terrain(terrain: Store, stored: Terrain) -> Bool {
  stored.layout == terrain.catalog.layout and stored.is_whole() and store.reads_match(stored)
}

spec fn is_right_at(stored: Terrain, cell: Cell) -> Bool {
  not stored.layout.has(cell) or (stored.runs_downhill_at(cell) and stored.balance(cell) == 1)
}

spec fn has_rows(
  stored: Terrain,
  row: Int,
  above: [Ground],
  cells: [Ground],
  below: [Ground],
) -> Bool {
  stored.is_whole()
    and stored.has_row(row - 1, above)
    and stored.has_row(row, cells)
    and stored.has_row(row + 1, below)
}

// Whether `cells` is that row, and those before it are right.
spec fn is_checked(stored: Terrain, row: Int, above: [Ground], cells: [Ground]) -> Bool {
  stored.has_row(row - 1, above) and stored.has_row(row, cells) and every cell: Cell {
    if cell.row < row { is_right_at(stored, cell) }
  }
}
