// A tile's cells, as they're held in memory.
import ./layout { Cell, Extent }
import ./slope { Direction, Height }

// What's known of one cell. `area` is how many cells drain through it, itself included.
pub data Ground { height: Height, direction: Direction, area: Int }

pub data Tile { extent: Extent, cells: List<Ground> } where cells.size == extent.cell_count()

pub fn Tile.at(self, cell: Cell) -> edit Ground { @cells[@extent.slot_of(cell)] }

pub spec fn Tile.get(self, cell: Cell) -> Ground? {
  if @extent.has(cell) { @cells[@extent.slot_of(cell)] } else { none }
}
