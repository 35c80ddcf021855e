// Raises the ground as little as lets every cell drain to a pond or the edge.
import ./depths { Depth }
import ./failures { Refused }
import ./grid { Grid }
import ./layout { Cell }
import ./meters
import ./slope { Direction, Height }

// Returns the new height of each cell that a fill raises. Sinks deeper than `max_depth` are ponds.
pub fn raised_cells(heights: Grid<Height>, max_depth: Depth) -> Map<Cell, Height> {
  levels = lowest_surface(heights, outlets(depths.measure(heights), max_depth))
  var raised = Map<Cell, Height>()
  for slot, level in levels.values {
    if level == heights.values[slot] { continue }
    cell = heights.extent.cell_at(slot)
    raised[cell] = Height.of(level) else fail Refused {
      reason: "the fill would raise {cell} to {meters.text(level)} m, which is over the limit",
    }
  }

  raised
}

// Marks the ponds and the edge. Any cell with a depth above 0 is a sink.
fn outlets(measured: Grid<Depth>, max_depth: Depth) -> Grid<Bool> {
  extent = measured.extent
  values = List.filled_by(
    extent.cell_count(),
    slot => measured.values[slot] > max_depth or extent.has_on_edge(extent.cell_at(slot)),
  )

  Grid { extent, values }
}

// A cell whose level is settled, but whose neighbors' may not be.
data Shore { level: Int, cell: Cell }

fn is_lower(a: Shore, b: Shore) -> Bool { a.level < b.level }

// Works uphill from the outlets, always from the lowest shore. So each cell is first reached from
// what will be its lowest neighbor, and has to end up a millimeter above that.
fn lowest_surface(heights: Grid<Height>, take is_settled: Grid<Bool>) -> Grid<Int> {
  extent = heights.extent
  var levels = Grid { extent, values: heights.values.map(height => Int(height)) }
  var shores = Heap<Shore>()
  for slot, level in levels.values {
    if is_settled.values[slot] {
      shores.push(Shore { level, cell: extent.cell_at(slot) }, is_lower)
    }
  }

  while shores.pop(is_lower) is some(shore) {
    for way in Direction.all {
      cell = shore.cell.step(way)
      if not extent.has(cell) or is_settled.at(cell) { continue }
      level = max(levels.at(cell), shore.level + 1)
      levels.at(cell) = level
      is_settled.at(cell) = true
      shores.push(Shore { level, cell }, is_lower)
    }
  }

  levels
}
