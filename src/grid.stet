// A value for each cell of a whole terrain, held in memory with no regard to its tiles.
import ./layout { Cell, Extent }

pub data Grid<T> { extent: Extent, values: List<T> } where values.size == extent.cell_count()

pub fn Grid.at(self, cell: Cell) -> edit T { @values[@extent.slot_of(cell)] }

// Returns each cell whose value isn't the one in `before`, with its value.
pub fn Grid.changes_from<T: Equal + Copy>(self, before: Grid<T>) -> Map<Cell, T> {
  require before.extent == @extent
  claim every cell: Cell {
    result.get(cell)
      == if @extent.has(cell) and @at(cell) != before.at(cell) { @at(cell) } else { none }
  }

  var changes = Map<Cell, T>()
  for slot, value in @values {
    invariant every cell: Cell {
      changes.get(cell)
        == if @extent.has(cell) and @extent.slot_of(cell) < slot and @at(cell) != before.at(cell) {
          @at(cell)
        } else {
          none
        }
    }

    if value != before.values[slot] { changes[@extent.cell_at(slot)] = value }
  }

  changes
}
