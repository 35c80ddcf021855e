// The terms and lemmas in the proof of `build`.
part of survey

// Each cell that has been written has its rain, counting the parcels that are on their way.
spec fn has_all_rain(terrain: Terrain, waiting: Router) -> Bool {
  every cell: Cell {
    terrain.balance(cell) + waiting.owed(cell) == Int(terrain.at(cell) is not none)
  }
}

spec fn has_ground(terrain: Terrain, cell: Cell, ground: Ground) -> Bool {
  terrain.height(cell) == ground.height and terrain.direction(cell) == ground.direction
}

spec fn row_at(rows: [List<Height>], row: Int) -> [Height] { rows.get(row) else [] }

spec fn height_in(rows: [List<Height>], column: Int, row: Int) -> Height? {
  row_at(rows, row).get(column)
}

// Whether the ground has the height that `rows` gives the cell, and the direction that they call
// for.
spec fn fits(ground: Ground, rows: [List<Height>], cell: Cell) -> Bool {
  Cell { column, row } = cell
  ground.height == height_in(rows, column, row)
    and ground.direction == slope.downhill(ground.height, [
      height_in(rows, column, row - 1),
      height_in(rows, column + 1, row - 1),
      height_in(rows, column + 1, row),
      height_in(rows, column + 1, row + 1),
      height_in(rows, column, row + 1),
      height_in(rows, column - 1, row + 1),
      height_in(rows, column - 1, row),
      height_in(rows, column - 1, row - 1),
    ])
}

spec fn is_surveyed(line: [Ground], rows: [List<Height>], row: Int) -> Bool {
  every column, ground in line {
    ground.area == 0 and fits(ground, rows, Cell { column, row })
  }
}

proof fn nothing_is_written(terrain: Terrain) {
  require terrain.tiles.is_empty()
  claim every cell: Cell { terrain.at(cell) is none }
}

proof fn fitting_rows_runs_downhill(terrain: Terrain, rows: [List<Height>], at: Cell) {
  require rows.size == terrain.layout.rows, every row in rows { row.size == terrain.layout.columns }
  require every cell: Cell {
    if terrain.layout.has(cell) {
      terrain.at(cell) is some(ground) and fits(ground, rows, cell)
    }
  }

  claim terrain.runs_downhill_at(at)

  prove every cell: Cell {
    terrain.height(cell) == height_in(rows, cell.column, cell.row)
  }
}
