// Lists a store's sinks.
import ./bands
import ./depths { Depth }
import ./layout { Cell }
import ./slope { Height }
import ./store { Store }

// A sink on the edge has no depth.
pub data Sink { cell: Cell, height: Height, depth: Depth?, area: Int }

// Returns those that drain at least `min_area` cells. The largest comes first, and ties go by row
// and then by column.
pub fn list(store: Store, min_area: Int) -> List<Sink> {
  measured = depths.measure(bands.heights(store))
  var found = List<Sink>(), row = 0
  bands.each_row(store, cells => {
    for column, ground in cells {
      if ground.direction != :sink or ground.area < min_area { continue }
      cell = Cell { column, row }
      depth: Depth? = if measured.extent.has_on_edge(cell) { none } else { measured.at(cell) }
      found.push(Sink { cell, height: ground.height, depth, area: ground.area })
    }

    row += 1
  })

  found.sort_by_int(sink => -sink.area)  // This is stable, so ties stay in the grid's order.
  found
}
