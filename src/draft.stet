// An edit in the making. It holds the tiles that the edit has looked at, and writes nothing.
import io
import ./failures { Damaged }
import ./flow { Parcel }
import ./layout { Cell, TileId }
import ./router { Router }
import ./slope { Direction, Height }
import ./store { Store }
import ./tile { Ground, Tile }

pub type Draft { terrain: read Store, tiles: Map<TileId, Tile>, changed: Set<TileId> }

pub fn Draft.new(terrain: Store) -> Draft { Draft { terrain, tiles: Map(), changed: Set() } }

fn Draft.tile(edit self, id: TileId) -> edit Tile fails Damaged | io.Error {
  if not @tiles.has(id) { @tiles[id] = @terrain.tile(id) }
  @tiles.get(id) else panic("the tile was just loaded")
}

fn Draft.tile_to_change(edit self, id: TileId) -> edit Tile fails Damaged | io.Error {
  @changed.add(id)
  @tile(id)
}

pub fn Draft.ground(edit self, cell: Cell) -> Ground {
  @tile(@terrain.catalog.layout.tile_of(cell)).at(cell)
}

// If this is false, the cell is as it was in the store.
pub fn Draft.may_have_changed(self, cell: Cell) -> Bool {
  @changed.has(@terrain.catalog.layout.tile_of(cell))
}

fn Draft.ground_to_change(edit self, cell: Cell) -> edit Ground fails Damaged | io.Error {
  @tile_to_change(@terrain.catalog.layout.tile_of(cell)).at(cell)
}

// Gives cells new heights, and brings every direction and total up to date. Returns how many cells
// now run another way.
//
// A cell that turns takes its old total from the neighbor that it used to feed, and gives it to the
// one that it feeds now. Every total is then right, counting the parcels that it's owed, and
// carrying them along the new directions keeps that so. If a cell that turns lies downstream of
// another, the correction to its total reaches it in that way too, so no order is needed among
// them.
pub fn Draft.reshape(edit self, heights: Map<Cell, Height>) -> Size {
  layout = @terrain.catalog.layout
  for cell, height in heights { @ground_to_change(cell).height = height }

  var router = Router(layout), diverted = 0
  for reshaped, _ in heights {
    // The step of a sink stays on the cell itself. A cell that comes up again has already turned.
    for toward in Direction.all {
      cell = reshaped.step(toward)
      if not layout.has(cell) { continue }
      Ground { height, direction: was, area } = @ground(cell)
      now = slope.downhill(height, @neighbors(cell))
      if now == was { continue }

      @ground_to_change(cell).direction = now
      if was != :sink {
        router.send(Parcel { cell: cell.step(was), amount: -area, height })
      }

      if now != :sink {
        router.send(Parcel { cell: cell.step(now), amount: area, height })
      }

      diverted += 1
    }
  }

  while router.take_batch() is some((id, parcels)) {
    router.send_all(flow.carry(edit @tile_to_change(id), parcels))
  }

  diverted
}

fn Draft.neighbors(edit self, cell: Cell) -> slope.Neighbors {
  var neighbors: slope.Neighbors = [none; 8]
  for index in 0..8 {
    neighbor = cell.step(Direction.all[index])
    if @terrain.catalog.layout.has(neighbor) { neighbors[index] = @ground(neighbor).height }
  }

  neighbors
}

pub fn Draft.into_changed_tiles(take self) -> Map<TileId, Tile> {
  var tiles = take @tiles
  tiles.retain((id, _) => @changed.has(id))
  tiles
}
