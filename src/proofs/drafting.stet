// The terms and lemmas in the proof of `Draft.reshape`.
part of draft

// A cell's balance, once the parcels that are on their way have arrived.
spec fn owed_balance(terrain: Terrain, waiting: Router, cell: Cell) -> Int {
  terrain.balance(cell) + waiting.owed(cell)
}

spec fn has_flow_of(after: Terrain, before: Terrain) -> Bool {
  every cell: Cell {
    after.direction(cell) == before.direction(cell) and after.balance(cell) == before.balance(cell)
  }
}

// The heights are the same, and each direction that was right still is.
spec fn is_turned(after: Terrain, before: Terrain) -> Bool {
  (every cell: Cell { after.height(cell) == before.height(cell) }) and every cell: Cell {
    if before.runs_downhill_at(cell) { after.runs_downhill_at(cell) }
  }
}

spec fn runs_downhill_near(terrain: Terrain, center: Cell) -> Bool {
  every cell: Cell {
    if rules.is_near(cell, center) { terrain.runs_downhill_at(cell) }
  }
}

proof fn turning_one_cell(before: Terrain, after: Terrain, cell: Cell, ground: Ground) {
  require after.differs_at(before, cell, ground), before.height(cell) == ground.height
  require ground.direction == slope.downhill(ground.height, before.neighbors(cell))
  claim is_turned(after, before) and after.runs_downhill_at(cell)

  prove every other: Cell { after.height(other) == before.height(other) }
}

// A cell with no new height near it had no need to turn.
proof fn only_near_cells_turn(
  before: Terrain,
  raised: Terrain,
  turned: Terrain,
  heights: Map<Cell, Height>,
) {
  require before.runs_downhill(), raised.layout == before.layout
  require raised.has_heights(before, heights),
    has_flow_of(raised, before),
    is_turned(turned, raised)
  require every center: Cell {
    if heights.has(center) { runs_downhill_near(turned, center) }
  }

  claim every cell: Cell { turned.runs_downhill_at(cell) } by {
    if every other: Cell {
      if rules.is_near(cell, other) { not heights.has(other) }
    } {
      rules.direction_stays_right(before, raised, cell)
    }
  }
}
