// A tile's cells, as they're held in memory.
import ./layout { Cell, Extent }
import ./slope { Direction, Height }

// What's known of one cell. `area` is how many cells drain through it, itself included.
pub data Ground { height: Height, direction: Direction, area: Int }

pub data Tile { extent: Extent, cells: List<Ground> } where cells.size == extent.cell_count()

pub fn Tile.at(self, cell: Cell) -> edit Ground { @cells[@extent.slot_of(cell)] }

pub spec fn Tile.get(self, cell: Cell) -> Ground? {
  if @extent.has(cell) { @cells[@extent.slot_of(cell)] } else { none }
}

// Adds each of the tile's rows to the end of a row that has the cells to the west of it.
pub fn Tile.add_to_rows(self, edit rows: [List<Ground>]) {
  proved require rows.size == @extent.rows and every row in rows { row.size == @extent.left }
  claim every at, row in rows { @has_added(at, row, (old rows)[at]) }

  for at in 0..rows.size {
    rows[at].extend(@cells[at * @extent.columns..(at + 1) * @extent.columns])
  }
}

pub spec fn Tile.has_added(self, at: Int, row: [Ground], before: [Ground]) -> Bool {
  0 <= at < @extent.rows
    and row.size == @extent.left + @extent.columns
    and every column, ground in row {
      ground
        == if column < @extent.left {
          before.get(column)
        } else {
          @get(Cell { column, row: @extent.top + at })
        }
    }
}
