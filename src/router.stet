// Batches parcels by tile, so that one visit to a tile carries all that's waiting for it.
import ./flow { Parcel }
import ./layout { Layout, TileId }
import ./slope { Height }

data Batch { parcels: List<Parcel> = [], highest: Height }

// Every batch has an entry in `queue` with its `highest`. Entries that match no batch are out of
// date.
pub type Router { layout: Layout, batches: Map<TileId, Batch>, queue: Heap<(Height, TileId)> }

pub fn Router.new(layout: Layout) -> Router { Router { layout, batches: Map(), queue: Heap() } }

fn is_higher(a: (Height, TileId), b: (Height, TileId)) -> Bool { a.0 > b.0 }

pub fn Router.send(edit self, parcel: Parcel) {
  id = @layout.tile_of(parcel.cell)
  edit batch = @batches.get_or_insert(id, Batch { highest: parcel.height })
  if batch.parcels.is_empty() or parcel.height > batch.highest {
    batch.highest = parcel.height
    @queue.push((parcel.height, id), is_higher)
  }

  batch.parcels.push(parcel)
}

// Hands each batch to `carry`, and sends on the parcels that it returns, until none is left. That
// comes about because every step of a course is downhill.
//
// Any order would give the same totals. Taking the highest batch first makes a parcel wait below a
// confluence for the others that are coming, so that they go on as one, or cancel out.
pub fn Router.deliver<E>(edit self, carry: fn(TileId, [Parcel]) -> List<Parcel> fails E) {
  while @queue.pop(is_higher) is some((height, id)) {
    if @batches.get(id)?.highest != height { continue }
    batch = @batches.swap_remove(id) else panic("the batch was just found")
    for parcel in carry(id, batch.parcels) { @send(parcel) }
  }
}
