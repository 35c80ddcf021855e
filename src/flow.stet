// Carries changes in flow downhill through one tile.
import ./layout { Cell, Extent }
import ./slope { Height }
import ./tile { Ground, Tile }

// A change that's still owed to the total of `cell`, and of every cell downstream of it. `amount`
// is negative along a course that has lost flow. `height` is that of the ground where the parcel
// set out or last left a tile, and only decides how soon it's carried.
pub data Parcel { cell: Cell, amount: Int, height: Height }

// What's owed to each slot of a tile, and a queue of the slots that are owed something.
type Backlog { owed: List<Int>, queue: Heap<(Height, Size)> }
  claim every slot, amount in @owed {
    amount == 0 or any entry in @queue.items() { entry.1 == slot }
  }

fn Backlog.new(slots: Size) -> Backlog { Backlog { owed: List.filled(slots, 0), queue: Heap() } }

fn is_higher(a: (Height, Size), b: (Height, Size)) -> Bool { a.0 > b.0 }

fn Backlog.add(edit self, slot: Size, height: Height, amount: Int) {
  require slot < @owed.size
  claim @owed == (old @owed).with_item_at(slot, (old @owed)[slot] + amount)

  if @owed[slot] == 0 { @queue.push((height, slot), is_higher) }
  @owed[slot] += amount
}

// Removes the highest slot, and returns it with what it was owed.
fn Backlog.take_highest(edit self) -> (Size, Int)? {
  claim match result {
    some((slot, amount)) => slot < @owed.size
      and amount == (old @owed)[slot]
      and @owed == (old @owed).with_item_at(slot, 0)
    none => @owed == old @owed and every amount in @owed { amount == 0 }
  }

  (_, slot) = try @queue.pop(is_higher)
  (slot, replace(edit @owed[slot], 0))
}

// Adds each parcel to the totals along its course, until that ends in a sink or leaves the tile,
// and returns the parcels that leave. Going from the highest cell down merges parcels where their
// courses meet, so each cell is updated once, and a loss and an equal gain go no further.
pub fn carry(edit tile: Tile, arriving: [Parcel]) -> List<Parcel> {
  // No flow is lost, made up or sent to the wrong cell, whether in this tile or beyond it.
  claim every cell: Cell {
    balance(tile, result, cell) == balance(old tile, arriving, cell)
  }

  // Nothing is still owed to this tile.
  claim every parcel in result { parcel.amount != 0 and not tile.extent.has(parcel.cell) }

  // The ground and its directions stay as they were.
  claim has_same_shape(tile, old tile)

  extent = tile.extent
  var backlog = Backlog(tile.cells.size), leaving = List<Parcel>()
  for at, parcel in arriving {
    invariant every cell: Cell {
      backlog_at(extent, backlog.owed, cell) == parcels_at(arriving[..at], cell)
    }

    slot = extent.slot_of(parcel.cell)
    backlog.add(slot, tile.cells[slot].height, parcel.amount)
  }

  loop {
    invariant every cell: Cell {
      balance(tile, leaving, cell) + backlog_at(extent, backlog.owed, cell)
        == balance(old tile, arriving, cell)
    }

    (slot, amount) = backlog.take_highest() else break
    if amount == 0 { continue }
    spec before = tile
    tile.cells[slot].area += amount
    prove every cell: Cell {
      inflow(tile, cell)
        == inflow(before, cell) + if drains_into(before, slot, cell) { amount } else { 0 }
    } by {
      sum_differs_at(
        range_list(0, tile.cells.size),
        slot,
        from => sent(tile, from, cell),
        from => sent(before, from, cell),
      )
    }

    Ground { height, direction, .. } = tile.cells[slot]
    if direction == :sink { continue }
    next = extent.cell_at(slot).step(direction)
    if extent.has(next) {
      next_slot = extent.slot_of(next)
      backlog.add(next_slot, tile.cells[next_slot].height, amount)
    } else {
      leaving.push(Parcel { cell: next, amount, height })
    }
  }

  leaving
}

// A cell's total is right when it's 1 more than all that flows into it. This is one tile's part in
// that difference, counting what parcels still owe the cell as if they had arrived.
pub spec fn balance(tile: Tile, parcels: [Parcel], cell: Cell) -> Int {
  total = if tile.extent.has(cell) { tile.cells[tile.extent.slot_of(cell)].area } else { 0 }
  total + parcels_at(parcels, cell) - inflow(tile, cell)
}

pub spec fn parcels_at(parcels: [Parcel], cell: Cell) -> Int {
  parcels.sum(parcel => if parcel.cell == cell { parcel.amount } else { 0 })
}

pub spec fn inflow(tile: Tile, cell: Cell) -> Int {
  range_list(0, tile.cells.size).sum(from => sent(tile, from, cell))
}

pub spec fn sent(tile: Tile, from: Int, to: Cell) -> Int {
  if drains_into(tile, from, to) { tile.cells[from].area } else { 0 }
}

spec fn drains_into(tile: Tile, from: Int, to: Cell) -> Bool {
  if not 0 <= from < tile.cells.size { return false }
  source = tile.extent.cell_at(from)
  way = tile.cells[from].direction
  way != :sink
    and to.column == source.column + way.east_step
    and to.row == source.row + way.south_step
}

pub spec fn has_same_shape(a: Tile, b: Tile) -> Bool {
  a.extent == b.extent and a.cells.size == b.cells.size and every slot, ground in a.cells {
    ground.height == b.cells[slot].height and ground.direction == b.cells[slot].direction
  }
}

spec fn backlog_at(extent: Extent, owed: [Int], cell: Cell) -> Int {
  if extent.has(cell) { owed.get(extent.slot_of(cell)) else 0 } else { 0 }
}

// What a cell with this ground adds to the balance of `to`.
pub spec fn share(from: Cell, ground: Ground, to: Cell) -> Int {
  way = ground.direction
  is_receiver = way != :sink
    and to.column == from.column + way.east_step
    and to.row == from.row + way.south_step
  (if from == to { ground.area } else { 0 }) - if is_receiver { ground.area } else { 0 }
}

pub proof fn changing_one_cell(before: Tile, after: Tile, cell: Cell, ground: Ground, to: Cell) {
  require before.extent.has(cell) and after.extent == before.extent

  spec slot = before.extent.slot_of(cell)

  require after.cells == before.cells.with_item_at(slot, ground)

  claim balance(after, [], to)
    == balance(before, [], to) + share(cell, ground, to) - share(cell, before.cells[slot], to)

  sum_differs_at(
    range_list(0, after.cells.size),
    slot,
    from => sent(after, from, to),
    from => sent(before, from, to),
  )
}
