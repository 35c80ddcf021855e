// A value for each cell of a whole terrain, held in memory with no regard to its tiles.
import ./layout { Cell, Extent }

pub data Grid<T> { extent: Extent, values: List<T> } where values.size == extent.cell_count()

pub fn Grid.at(self, cell: Cell) -> edit T { @values[@extent.slot_of(cell)] }
