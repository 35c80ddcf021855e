// An edit in the making. It holds the tiles that the edit has looked at, and writes nothing.
//
// Its claims hold for any `terrain` that has the tiles which were read from the store.
part proofs/drafting

import ./flow { Parcel }
import ./layout { Cell, Layout, TileId }
import ./router { Router }
import ./rules { Terrain }
import ./slope { Direction, Height }
import ./store { Store, reads_match }
import ./tile { Ground, Tile }

pub type Draft { store: read Store, tiles: Map<TileId, Tile>, changed: Set<TileId> }

// Whether this is a draft of changes to `terrain`.
pub spec fn Draft.is_over(self, terrain: Terrain) -> Bool {
  terrain.is_whole() and terrain.layout == @layout() and every id, tile in @tiles {
    id < terrain.tiles.size
      and tile.extent == terrain.tiles[id].extent
      and (@changed.has(id) or tile == terrain.tiles[id])
  }
}

// The terrain as the draft has it so far.
pub spec fn Draft.view(self, terrain: Terrain) -> Terrain { terrain.with_tiles(@tiles) }

// Whether it was a draft over `terrain`, and all that has been read since is from there too.
pub spec fn Draft.has_followed(self, terrain: Terrain) -> Bool {
  @is_over(terrain) and reads_match(terrain)
}

// Whether it has done no more than read tiles since it was `before`.
pub spec fn Draft.has_only_read(self, before: Draft, terrain: Terrain) -> Bool {
  @is_over(terrain) and @view(terrain) == before.view(terrain)
}

pub fn Draft.new(store: Store) -> Draft {
  claim every terrain: Terrain {
    if terrain.is_whole() and terrain.layout == store.catalog.layout {
      result.is_over(terrain) and result.view(terrain) == terrain
    }
  }

  Draft { store, tiles: Map(), changed: Set() }
}

fn Draft.layout(self) -> Layout { @store.catalog.layout }

inline fn Draft.load(edit self, id: TileId) {
  claim if succeeds { @tiles.has(id) }
  claim every terrain: Terrain {
    if succeeds and (old self).has_followed(terrain) { @has_only_read(old self, terrain) }
  }

  if not @tiles.has(id) { @tiles[id] = @store.tile(id) }
}

pub inline fn Draft.ground(edit self, cell: Cell) -> Ground {
  claim every terrain: Terrain {
    if succeeds and (old self).has_followed(terrain) {
      @has_only_read(old self, terrain) and @view(terrain).at(cell) == result
    }
  }

  id = @layout().tile_of(cell)
  @load(id)
  @tiles[id].at(cell)
}

// If this is false, the cell is as it was in the store.
pub fn Draft.may_have_changed(self, cell: Cell) -> Bool {
  claim every terrain: Terrain {
    if @is_over(terrain) and not result { @view(terrain).at(cell) == terrain.at(cell) }
  } by {
    unfold @view(terrain).at(cell)
    unfold terrain.at(cell)
  }

  @changed.has(@layout().tile_of(cell))
}

fn Draft.put(edit self, cell: Cell, ground: Ground) {
  claim every terrain: Terrain {
    if succeeds and (old self).has_followed(terrain) {
      @is_over(terrain) and @view(terrain).differs_at((old self).view(terrain), cell, ground)
    }
  }

  id = @layout().tile_of(cell)
  @load(id)
  spec loaded = self
  @changed.add(id)
  @tiles[id].at(cell) = ground
  prove every terrain: Terrain {
    if loaded.is_over(terrain) {
      @is_over(terrain) and @view(terrain).differs_at(loaded.view(terrain), cell, ground)
    }
  } by {
    prove @view(terrain) == loaded.view(terrain).with_tile(id, @tiles[id])
    rules.with_one_cell_changed(loaded.view(terrain), cell, ground, @tiles[id])
  }
}

// Gives cells new heights, and brings every direction and total up to date. Returns how many cells
// now run another way.
//
// A cell that turns takes its old total from the neighbor that it used to feed, and gives it to the
// one that it feeds now. Every total is then right, counting the parcels that it's owed, and
// carrying them along the new directions keeps that so. If a cell that turns lies downstream of
// another, the correction to its total reaches it in that way too, so no order is needed among
// them.
pub fn Draft.reshape(edit self, heights: Map<Cell, Height>) -> Size {
  // If the terrain was right, it's right again, with these heights and no other new ones.
  claim every terrain: Terrain {
    if succeeds and (old self).has_followed(terrain) and (old self).view(terrain).is_right() {
      @is_over(terrain)
        and @view(terrain).is_right()
        and @view(terrain).has_heights((old self).view(terrain), heights)
    }
  }

  @set_heights(heights)
  spec raised = self
  var router = Router(@layout()), diverted = 0
  for reshaped, _ in heights {
    invariant every terrain: Terrain {
      if (old self).has_followed(terrain) {
        @is_over(terrain)
          and is_turned(@view(terrain), raised.view(terrain))
          and (every cell: Cell {
            owed_balance(@view(terrain), router, cell) == raised.view(terrain).balance(cell)
          })
          and every done: Cell {
            if heights.has(done) and not _rest.has(done) {
              runs_downhill_near(@view(terrain), done)
            }
          }
      }
    }

    diverted += @turn_around(reshaped, edit router)
  }

  spec turned = self
  @deliver(edit router)
  prove every terrain: Terrain {
    if (old self).has_followed(terrain) and (old self).view(terrain).is_right() {
      @view(terrain).is_right()
    }
  } by {
    only_near_cells_turn(
      (old self).view(terrain),
      raised.view(terrain),
      turned.view(terrain),
      heights,
    )
    rules.same_shape_runs_downhill(turned.view(terrain), @view(terrain))
    rules.balanced_totals_are_true((old self).view(terrain))
    rules.balanced_totals_are_true(@view(terrain))
  }

  diverted
}

fn Draft.set_heights(edit self, heights: Map<Cell, Height>) {
  claim every terrain: Terrain {
    if succeeds and (old self).has_followed(terrain) {
      @is_over(terrain)
        and @view(terrain).has_heights((old self).view(terrain), heights)
        and has_flow_of(@view(terrain), (old self).view(terrain))
    }
  }

  for cell, height in heights {
    invariant every terrain: Terrain {
      if (old self).has_followed(terrain) {
        @is_over(terrain)
          and has_flow_of(@view(terrain), (old self).view(terrain))
          and every other: Cell {
            @view(terrain).height(other)
              == if heights.has(other) and not _rest.has(other) {
                heights.get(other)
              } else {
                (old self).view(terrain).height(other)
              }
          }
      }
    }

    ground = @ground(cell)
    @put(cell, Ground { ..ground, height })
  }
}

// Turns the cells whose directions depend on the height of `center`, and returns how many turned.
fn Draft.turn_around(edit self, center: Cell, edit router: Router) -> Size {
  claim every terrain: Terrain {
    if succeeds and (old self).has_followed(terrain) {
      @is_over(terrain)
        and is_turned(@view(terrain), (old self).view(terrain))
        and runs_downhill_near(@view(terrain), center)
        and every cell: Cell {
          owed_balance(@view(terrain), router, cell)
            == owed_balance((old self).view(terrain), old router, cell)
        }
    }
  }

  // The step of a sink stays on the cell itself. A cell that comes up again has already turned.
  var turned = 0
  for index, toward in Direction.all {
    invariant every terrain: Terrain {
      if (old self).has_followed(terrain) {
        @is_over(terrain)
          and is_turned(@view(terrain), (old self).view(terrain))
          and (every cell: Cell {
            owed_balance(@view(terrain), router, cell)
              == owed_balance((old self).view(terrain), old router, cell)
          })
          and every cell: Cell {
            if rules.is_near(cell, center) and Int(rules.way_to(center, cell)) < index {
              @view(terrain).runs_downhill_at(cell)
            }
          }
      }
    }

    cell = center.step(toward)
    if @layout().has(cell) and @turn(cell, edit router) { turned += 1 }
  }

  turned
}

// Points a cell downhill, and starts the parcels that move its total. Returns whether it turned.
fn Draft.turn(edit self, cell: Cell, edit router: Router) -> Bool {
  claim every terrain: Terrain {
    if succeeds and (old self).has_followed(terrain) {
      @is_over(terrain)
        and is_turned(@view(terrain), (old self).view(terrain))
        and @view(terrain).runs_downhill_at(cell)
        and every other: Cell {
          owed_balance(@view(terrain), router, other)
            == owed_balance((old self).view(terrain), old router, other)
        }
    }
  }

  Ground { height, direction: was, area } = @ground(cell)
  now = slope.downhill(height, @neighbors(cell))
  if now == was { return false }

  @put(cell, Ground { height, direction: now, area })
  prove every terrain: Terrain {
    if (old self).has_followed(terrain) {
      is_turned(@view(terrain), (old self).view(terrain)) and @view(terrain).runs_downhill_at(cell)
    }
  } by {
    turning_one_cell((old self).view(terrain), @view(terrain), cell, Ground {
      height,
      direction: now,
      area,
    })
  }

  if was != :sink {
    router.send(Parcel { cell: cell.step(was), amount: -area, height })
  }

  if now != :sink {
    router.send(Parcel { cell: cell.step(now), amount: area, height })
  }

  true
}

fn Draft.neighbors(edit self, cell: Cell) -> slope.Neighbors {
  require @layout().has(cell)
  claim every terrain: Terrain {
    if succeeds and (old self).has_followed(terrain) {
      @has_only_read(old self, terrain) and result == @view(terrain).neighbors(cell)
    }
  }

  var neighbors: slope.Neighbors = [none; 8]
  for index in 0..8 {
    invariant every terrain: Terrain {
      if (old self).has_followed(terrain) {
        @has_only_read(old self, terrain) and every done in 0..index {
          neighbors[done] == (old self).view(terrain).height(cell.step(Direction.all[done]))
        }
      }
    }

    neighbor = cell.step(Direction.all[index])
    if @layout().has(neighbor) { neighbors[index] = @ground(neighbor).height }
  }

  neighbors
}

// Carries every parcel to the end of its course.
fn Draft.deliver(edit self, edit router: Router) {
  claim every terrain: Terrain {
    if succeeds and (old self).has_followed(terrain) {
      @is_over(terrain)
        and @view(terrain).has_shape_of((old self).view(terrain))
        and every cell: Cell {
          @view(terrain).balance(cell) == owed_balance((old self).view(terrain), old router, cell)
        }
    }
  }

  while router.take_batch() is some((id, parcels)) {
    invariant every terrain: Terrain {
      if (old self).has_followed(terrain) {
        @is_over(terrain)
          and @view(terrain).has_shape_of((old self).view(terrain))
          and every cell: Cell {
            owed_balance(@view(terrain), router, cell)
              == owed_balance((old self).view(terrain), old router, cell)
          }
      }
    }

    router.send_all(@carry(id, parcels))
  }
}

fn Draft.carry(edit self, id: TileId, arriving: [Parcel]) -> List<Parcel> {
  claim every terrain: Terrain {
    if succeeds and (old self).has_followed(terrain) {
      @is_over(terrain)
        and @view(terrain).has_shape_of((old self).view(terrain))
        and every cell: Cell {
          @view(terrain).balance(cell) + flow.parcels_at(result, cell)
            == (old self).view(terrain).balance(cell) + flow.parcels_at(arriving, cell)
        }
    }
  }

  @load(id)
  spec loaded = self
  @changed.add(id)
  leaving = flow.carry(edit @tiles[id], arriving)
  prove every terrain: Terrain {
    if loaded.is_over(terrain) {
      @is_over(terrain) and @view(terrain).has_shape_of(loaded.view(terrain)) and every cell: Cell {
        @view(terrain).balance(cell) + flow.parcels_at(leaving, cell)
          == loaded.view(terrain).balance(cell) + flow.parcels_at(arriving, cell)
      }
    }
  } by {
    prove @view(terrain) == loaded.view(terrain).with_tile(id, @tiles[id])
    rules.carrying_keeps_balance(loaded.view(terrain), id, @tiles[id], arriving, leaving)
  }

  leaving
}

pub fn Draft.into_changed_tiles(take self) -> Map<TileId, Tile> {
  // No change is left out.
  claim every terrain: Terrain {
    if @is_over(terrain) { terrain.with_tiles(result) == @view(terrain) }
  }

  var tiles = take @tiles
  tiles.retain((id, _) => @changed.has(id))
  tiles
}
