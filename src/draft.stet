// An edit in the making. It holds the tiles that the edit has looked at, and writes nothing.
//
// Its claims hold for any terrain `stored` that has the tiles which were read from the store.
part proofs/drafting

import ./flow { Parcel }
import ./layout { Cell, Layout, TileId }
import ./router { Router }
import ./rules { Terrain }
import ./slope { Direction, Height }
import ./store { Store }
import ./tile { Ground, Tile }

pub type Draft { terrain: read Store, tiles: Map<TileId, Tile>, changed: Set<TileId> }

// Whether this is a draft of changes to `stored`.
pub spec fn Draft.is_over(self, stored: Terrain) -> Bool {
  stored.is_whole() and stored.layout == @layout() and every id, tile in @tiles {
    id < stored.tiles.size
      and tile.extent == stored.tiles[id].extent
      and (@changed.has(id) or tile == stored.tiles[id])
  }
}

// The terrain as the draft has it so far.
pub spec fn Draft.view(self, stored: Terrain) -> Terrain { stored.with_tiles(@tiles) }

// Whether it was a draft over `stored`, and all that has been read since is from there too.
pub spec fn Draft.has_followed(self, stored: Terrain) -> Bool {
  @is_over(stored) and store.reads_match(stored)
}

// Whether it has done no more than read tiles since it was `before`.
pub spec fn Draft.has_only_read(self, before: Draft, stored: Terrain) -> Bool {
  @is_over(stored) and @view(stored) == before.view(stored)
}

pub fn Draft.new(terrain: Store) -> Draft {
  claim every stored: Terrain {
    if stored.is_whole() and stored.layout == terrain.catalog.layout {
      result.is_over(stored) and result.view(stored) == stored
    }
  }

  Draft { terrain, tiles: Map(), changed: Set() }
}

fn Draft.layout(self) -> Layout { @terrain.catalog.layout }

inline fn Draft.load(edit self, id: TileId) {
  claim if succeeds { @tiles.has(id) }
  claim every stored: Terrain {
    if succeeds and (old self).has_followed(stored) { @has_only_read(old self, stored) }
  }

  if not @tiles.has(id) { @tiles[id] = @terrain.tile(id) }
}

pub inline fn Draft.ground(edit self, cell: Cell) -> Ground {
  claim every stored: Terrain {
    if succeeds and (old self).has_followed(stored) {
      @has_only_read(old self, stored) and @view(stored).at(cell) == result
    }
  }

  id = @layout().tile_of(cell)
  @load(id)
  @tiles[id].at(cell)
}

// If this is false, the cell is as it was in the store.
pub fn Draft.may_have_changed(self, cell: Cell) -> Bool {
  claim every stored: Terrain {
    if @is_over(stored) and not result { @view(stored).at(cell) == stored.at(cell) }
  } by {
    unfold @view(stored).at(cell)
    unfold stored.at(cell)
  }

  @changed.has(@layout().tile_of(cell))
}

fn Draft.put(edit self, cell: Cell, ground: Ground) {
  claim every stored: Terrain {
    if succeeds and (old self).has_followed(stored) {
      @is_over(stored) and @view(stored).differs_at((old self).view(stored), cell, ground)
    }
  }

  id = @layout().tile_of(cell)
  @load(id)
  spec loaded = self
  @changed.add(id)
  @tiles[id].at(cell) = ground
  prove every stored: Terrain {
    if loaded.is_over(stored) {
      @is_over(stored) and @view(stored).differs_at(loaded.view(stored), cell, ground)
    }
  } by {
    prove @view(stored) == loaded.view(stored).with_tile(id, @tiles[id])
    rules.with_one_cell_changed(loaded.view(stored), cell, ground, @tiles[id])
  }
}

// Gives cells new heights, and brings every direction and total up to date. Returns how many cells
// now run another way.
//
// A cell that turns takes its old total from the neighbor that it used to feed, and gives it to the
// one that it feeds now. Every total is then right, counting the parcels that it's owed, and
// carrying them along the new directions keeps that so. If a cell that turns lies downstream of
// another, the correction to its total reaches it in that way too, so no order is needed among
// them.
pub fn Draft.reshape(edit self, heights: Map<Cell, Height>) -> Size {
  // If the terrain was right, it's right again, with these heights and no other new ones.
  claim every stored: Terrain {
    if succeeds and (old self).has_followed(stored) and (old self).view(stored).is_right() {
      @is_over(stored)
        and @view(stored).is_right()
        and @view(stored).has_heights((old self).view(stored), heights)
    }
  }

  @set_heights(heights)
  spec raised = self
  var router = Router(@layout()), diverted = 0
  for reshaped, _ in heights {
    invariant every stored: Terrain {
      if (old self).has_followed(stored) {
        @is_over(stored)
          and is_turned(@view(stored), raised.view(stored))
          and (every cell: Cell {
            owed_balance(@view(stored), router, cell) == raised.view(stored).balance(cell)
          })
          and every done: Cell {
            if heights.has(done) and not _rest.has(done) { runs_downhill_near(@view(stored), done) }
          }
      }
    }

    diverted += @turn_around(reshaped, edit router)
  }

  spec turned = self
  @deliver(edit router)
  prove every stored: Terrain {
    if (old self).has_followed(stored) and (old self).view(stored).is_right() {
      @view(stored).is_right()
    }
  } by {
    only_near_cells_turn((old self).view(stored), raised.view(stored), turned.view(stored), heights)
    rules.same_shape_runs_downhill(turned.view(stored), @view(stored))
    rules.balanced_totals_are_true((old self).view(stored))
    rules.balanced_totals_are_true(@view(stored))
  }

  diverted
}

fn Draft.set_heights(edit self, heights: Map<Cell, Height>) {
  claim every stored: Terrain {
    if succeeds and (old self).has_followed(stored) {
      @is_over(stored)
        and @view(stored).has_heights((old self).view(stored), heights)
        and has_flow_of(@view(stored), (old self).view(stored))
    }
  }

  for cell, height in heights {
    invariant every stored: Terrain {
      if (old self).has_followed(stored) {
        @is_over(stored)
          and has_flow_of(@view(stored), (old self).view(stored))
          and every other: Cell {
            @view(stored).height(other)
              == if heights.has(other) and not _rest.has(other) {
                heights.get(other)
              } else {
                (old self).view(stored).height(other)
              }
          }
      }
    }

    ground = @ground(cell)
    @put(cell, Ground { ..ground, height })
  }
}

// Turns the cells whose directions depend on the height of `center`, and returns how many turned.
fn Draft.turn_around(edit self, center: Cell, edit router: Router) -> Size {
  claim every stored: Terrain {
    if succeeds and (old self).has_followed(stored) {
      @is_over(stored)
        and is_turned(@view(stored), (old self).view(stored))
        and runs_downhill_near(@view(stored), center)
        and every cell: Cell {
          owed_balance(@view(stored), router, cell)
            == owed_balance((old self).view(stored), old router, cell)
        }
    }
  }

  // The step of a sink stays on the cell itself. A cell that comes up again has already turned.
  var turned = 0
  for index, toward in Direction.all {
    invariant every stored: Terrain {
      if (old self).has_followed(stored) {
        @is_over(stored)
          and is_turned(@view(stored), (old self).view(stored))
          and (every cell: Cell {
            owed_balance(@view(stored), router, cell)
              == owed_balance((old self).view(stored), old router, cell)
          })
          and every cell: Cell {
            if rules.is_near(cell, center) and Int(rules.way_to(center, cell)) < index {
              @view(stored).runs_downhill_at(cell)
            }
          }
      }
    }

    cell = center.step(toward)
    if @layout().has(cell) and @turn(cell, edit router) { turned += 1 }
  }

  turned
}

// Points a cell downhill, and starts the parcels that move its total. Returns whether it turned.
fn Draft.turn(edit self, cell: Cell, edit router: Router) -> Bool {
  claim every stored: Terrain {
    if succeeds and (old self).has_followed(stored) {
      @is_over(stored)
        and is_turned(@view(stored), (old self).view(stored))
        and @view(stored).runs_downhill_at(cell)
        and every other: Cell {
          owed_balance(@view(stored), router, other)
            == owed_balance((old self).view(stored), old router, other)
        }
    }
  }

  Ground { height, direction: was, area } = @ground(cell)
  now = slope.downhill(height, @neighbors(cell))
  if now == was { return false }

  @put(cell, Ground { height, direction: now, area })
  prove every stored: Terrain {
    if (old self).has_followed(stored) {
      is_turned(@view(stored), (old self).view(stored)) and @view(stored).runs_downhill_at(cell)
    }
  } by {
    turning_one_cell((old self).view(stored), @view(stored), cell, Ground {
      height,
      direction: now,
      area,
    })
  }

  if was != :sink {
    router.send(Parcel { cell: cell.step(was), amount: -area, height })
  }

  if now != :sink {
    router.send(Parcel { cell: cell.step(now), amount: area, height })
  }

  true
}

fn Draft.neighbors(edit self, cell: Cell) -> slope.Neighbors {
  require @layout().has(cell)
  claim every stored: Terrain {
    if succeeds and (old self).has_followed(stored) {
      @has_only_read(old self, stored) and result == @view(stored).neighbors(cell)
    }
  }

  var neighbors: slope.Neighbors = [none; 8]
  for index in 0..8 {
    invariant every stored: Terrain {
      if (old self).has_followed(stored) {
        @has_only_read(old self, stored) and every done in 0..index {
          neighbors[done] == (old self).view(stored).height(cell.step(Direction.all[done]))
        }
      }
    }

    neighbor = cell.step(Direction.all[index])
    if @layout().has(neighbor) { neighbors[index] = @ground(neighbor).height }
  }

  neighbors
}

// Carries every parcel to the end of its course.
fn Draft.deliver(edit self, edit router: Router) {
  claim every stored: Terrain {
    if succeeds and (old self).has_followed(stored) {
      @is_over(stored)
        and @view(stored).has_shape_of((old self).view(stored))
        and every cell: Cell {
          @view(stored).balance(cell) == owed_balance((old self).view(stored), old router, cell)
        }
    }
  }

  while router.take_batch() is some((id, parcels)) {
    invariant every stored: Terrain {
      if (old self).has_followed(stored) {
        @is_over(stored)
          and @view(stored).has_shape_of((old self).view(stored))
          and every cell: Cell {
            owed_balance(@view(stored), router, cell)
              == owed_balance((old self).view(stored), old router, cell)
          }
      }
    }

    router.send_all(@carry(id, parcels))
  }
}

fn Draft.carry(edit self, id: TileId, arriving: [Parcel]) -> List<Parcel> {
  claim every stored: Terrain {
    if succeeds and (old self).has_followed(stored) {
      @is_over(stored)
        and @view(stored).has_shape_of((old self).view(stored))
        and every cell: Cell {
          @view(stored).balance(cell) + flow.parcels_at(result, cell)
            == (old self).view(stored).balance(cell) + flow.parcels_at(arriving, cell)
        }
    }
  }

  @load(id)
  spec loaded = self
  @changed.add(id)
  leaving = flow.carry(edit @tiles[id], arriving)
  prove every stored: Terrain {
    if loaded.is_over(stored) {
      @is_over(stored) and @view(stored).has_shape_of(loaded.view(stored)) and every cell: Cell {
        @view(stored).balance(cell) + flow.parcels_at(leaving, cell)
          == loaded.view(stored).balance(cell) + flow.parcels_at(arriving, cell)
      }
    }
  } by {
    prove @view(stored) == loaded.view(stored).with_tile(id, @tiles[id])
    rules.carrying_keeps_balance(loaded.view(stored), id, @tiles[id], arriving, leaving)
  }

  leaving
}

pub fn Draft.into_changed_tiles(take self) -> Map<TileId, Tile> {
  // No change is left out.
  claim every stored: Terrain {
    if @is_over(stored) { stored.with_tiles(result) == @view(stored) }
  }

  var tiles = take @tiles
  tiles.retain((id, _) => @changed.has(id))
  tiles
}
