// How the grid is cut into tiles. Tiles are numbered row by row, and those on the east and south
// edges are cut short where the grid ends.
part proofs/grids

import ./slope { Direction }

// This many columns and rows keep every count of cells, and every place in a file, within 64 bits.
pub const max_side = 1 << 24

pub type Side = Int where 1 <= it <= max_side
pub type TileSide = Int where 1 <= it <= 1024
pub type TileId = Size

// Columns count from 0 in the west, and rows from 0 in the north.
pub data Cell { column: Int, row: Int }

// A cell is written as COLUMN,ROW.
pub Cell is Shown, FromText {
  fn text(self) -> Text { "{@column},{@row}" }

  fn read(text: Str) -> Cell? {
    (column, some(row)) = text.cut(',') else return none
    Cell { column: try column.to_int(), row: try row.to_int() }
  }
}

// Returns the neighbor in that direction, which may be off the grid. A sink stays where it is.
pub fn Cell.step(self, way: Direction) -> Cell {
  Cell { column: @column + way.east_step, row: @row + way.south_step }
}

// A rectangle of cells. A cell's slot is its position in it, counting row by row.
pub data Extent { left: Size, top: Size, columns: Side, rows: Side }

pub fn Extent.cell_count(self) -> Size { @columns * @rows }

pub fn Extent.has(self, cell: Cell) -> Bool {
  @left <= cell.column < @left + @columns and @top <= cell.row < @top + @rows
}

pub fn Extent.has_on_edge(self, cell: Cell) -> Bool {
  @has(cell)
    and not (@left < cell.column < @left + @columns - 1 and @top < cell.row < @top + @rows - 1)
}

pub fn Extent.slot_of(self, cell: Cell) -> Size {
  require @has(cell)
  claim result < @cell_count()

  // No two cells share a slot.
  claim @cell_at(result) == cell

  (cell.row - @top) * @columns + cell.column - @left
}

pub fn Extent.cell_at(self, slot: Size) -> Cell {
  require slot < @cell_count()
  claim @has(result)
  claim (result.row - @top) * @columns + result.column - @left == slot

  Cell { column: @left + slot % @columns, row: @top + slot / @columns }
}

pub data Layout { columns: Side, rows: Side, tile_side: TileSide }

pub fn Layout.has(self, cell: Cell) -> Bool {
  0 <= cell.column < @columns and 0 <= cell.row < @rows
}

// Returns why the cell can't be used, or none if it's on the grid.
pub fn Layout.refusal(self, cell: Cell) -> Text? {
  if @has(cell) { return none }
  "{cell} is off the grid, which runs from 0,0 to {@columns - 1},{@rows - 1}"
}

pub fn Layout.cell_count(self) -> Size { @columns * @rows }
pub fn Layout.tiles_across(self) -> Side { (@columns - 1) / @tile_side + 1 }
pub fn Layout.tiles_down(self) -> Side { (@rows - 1) / @tile_side + 1 }
pub fn Layout.tile_count(self) -> Size { @tiles_across() * @tiles_down() }

pub fn Layout.tile_of(self, cell: Cell) -> TileId {
  require @has(cell)
  claim result < @tile_count() and @extent_of(result).has(cell)

  cell.row / @tile_side * @tiles_across() + cell.column / @tile_side
}

pub fn Layout.extent_of(self, id: TileId) -> Extent {
  require id < @tile_count()
  claim result.left + result.columns <= @columns and result.top + result.rows <= @rows

  left = id % @tiles_across() * @tile_side
  top = id / @tiles_across() * @tile_side
  Extent {
    left,
    top,
    columns: min(@tile_side, @columns - left),
    rows: min(@tile_side, @rows - top),
  }
}

// Returns how many cells the tiles with smaller numbers hold.
pub fn Layout.cells_before(self, id: TileId) -> Size {
  extent = @extent_of(id)
  extent.top * @columns + extent.left * extent.rows
}

pub fn Layout.whole(self) -> Extent { Extent { left: 0, top: 0, columns: @columns, rows: @rows } }

pub spec fn Layout.cells(self) -> [Cell] { @whole().cells() }

// Lists each of its cells once.
pub spec fn Extent.cells(self) -> [Cell] {
  opaque

  claim result.size == @cell_count()
  claim every slot, cell in result { cell == @cell_at(slot) and @has(cell) }

  range_list(0, @cell_count()).map(slot => @cell_at(slot))
}
