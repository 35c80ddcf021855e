test "tiles on the edges are cut short" {
  layout = Layout { columns: 10, rows: 5, tile_side: 4 }
  expect layout.tile_count() == 6
  expect layout.extent_of(1) == Extent { left: 4, top: 0, columns: 4, rows: 4 }
  expect layout.extent_of(5) == Extent { left: 8, top: 4, columns: 2, rows: 1 }
}

test "the tiles cover every cell once, with no gaps between them" {
  layout = Layout { columns: each(1..7), rows: each(1..7), tile_side: each(1..5) }
  var covered = Set<Cell>()
  for id in 0..layout.tile_count() {
    expect layout.cells_before(id) == covered.size
    extent = layout.extent_of(id)
    for slot in 0..extent.cell_count() {
      cell = extent.cell_at(slot)
      expect layout.tile_of(cell) == id and extent.slot_of(cell) == slot
      expect not covered.has(cell)
      covered.add(cell)
    }
  }

  expect covered.size == layout.cell_count()
}

test "the last cell of the largest grid has a place" {
  layout = Layout { columns: max_side, rows: max_side, tile_side: 1 }
  id = layout.tile_of(Cell { column: max_side - 1, row: max_side - 1 })
  expect layout.cells_before(id) == layout.cell_count() - 1
}
