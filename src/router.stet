// Batches parcels by tile, so that one visit to a tile carries all that's waiting for it.
import ./flow { Parcel }
import ./layout { Cell, Layout, TileId }
import ./slope { Height }

data Batch { parcels: List<Parcel> = [], highest: Height }

// Entries in `queue` that match no batch are out of date.
pub type Router {
  pub readonly layout: Layout,
  batches: Map<TileId, Batch>,
  queue: Heap<(Height, TileId)>,
}
  // No batch is forgotten.
  claim every id, batch in @batches { @queue.items().has((batch.highest, id)) }

  // Each parcel waits for its own tile.
  claim every id, batch in @batches {
    id < @layout.tile_count() and are_in_tile(@layout, id, batch.parcels)
  }

spec fn are_in_tile(grid: Layout, id: TileId, parcels: [Parcel]) -> Bool {
  every parcel in parcels { grid.has(parcel.cell) and grid.tile_of(parcel.cell) == id }
}

// What the waiting parcels add up to at a cell.
pub spec fn Router.owed(self, cell: Cell) -> Int {
  @batches.values().sum(batch => flow.parcels_at(batch.parcels, cell))
}

pub fn Router.new(layout: Layout) -> Router {
  claim result.layout == layout and every cell: Cell { result.owed(cell) == 0 }

  Router { layout, batches: Map(), queue: Heap() }
}

fn is_higher(a: (Height, TileId), b: (Height, TileId)) -> Bool { a.0 > b.0 }

pub fn Router.send(edit self, parcel: Parcel) {
  claim every cell: Cell {
    @owed(cell) == (old self).owed(cell) + if cell == parcel.cell { parcel.amount } else { 0 }
  }

  id = @layout.tile_of(parcel.cell)
  edit batch = @batches.get_or_insert(id, Batch { highest: parcel.height })
  if batch.parcels.is_empty() or parcel.height > batch.highest {
    batch.highest = parcel.height
    @queue.push((parcel.height, id), is_higher)
  }

  batch.parcels.push(parcel)
}

pub fn Router.send_all(edit self, parcels: [Parcel]) {
  claim every cell: Cell {
    @owed(cell) == (old self).owed(cell) + flow.parcels_at(parcels, cell)
  }

  for parcel in parcels { @send(parcel) }
}

// Removes a tile's parcels, for the caller to carry through it, and to send on those that leave.
// That comes to an end because every step of a course is downhill.
//
// Any order would give the same totals. Taking the highest batch first makes a parcel wait below a
// confluence for the others that are coming, so that they go on as one, or cancel out.
pub fn Router.take_batch(edit self) -> (TileId, List<Parcel>)? {
  // Each parcel is handed over once, with its own tile, and none is left at the end.
  claim match result {
    some((id, parcels)) => id < @layout.tile_count()
      and are_in_tile(@layout, id, parcels)
      and every cell: Cell {
        @owed(cell) == (old self).owed(cell) - flow.parcels_at(parcels, cell)
      }
    none => every cell: Cell { @owed(cell) == 0 and (old self).owed(cell) == 0 }
  }

  while @queue.pop(is_higher) is some((height, id)) {
    if @batches.get(id)?.highest != height { continue }
    batch = @batches.swap_remove(id) else panic("the batch was just found")
    return (id, batch.parcels)
  }

  none
}
