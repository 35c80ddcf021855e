// Works out how much land drains through the culverts, all together.
//
// Their totals can't just be added up, since the land above one culvert is also above each that's
// downstream of it. So only the last on each course counts, and only once for its cell.
import ./audit
import ./culverts { Culverts }
import ./failures { Damaged }
import ./formats
import ./grid { Grid }
import ./layout { Cell, TileId }
import ./rules { Terrain }
import ./slope { Direction }
import ./store { Store, reads_match }

// The cells whose water passes through at least one culvert, and the rest of the survey.
pub data Totals { through_culverts: Int, elsewhere: Int }

// Whether the rain on `source` passes through any of the culverts.
spec fn is_caught(terrain: Terrain, culverts: Culverts, source: Cell) -> Bool {
  any _, culvert in culverts { terrain.drains_through(source, culvert.cell) }
}

pub fn measure(store: Store) -> Totals {
  spec cells = store.catalog.layout.cells()
  spec placed = store.catalog.culverts

  // If the store is right, each cell is counted once, by whether its water comes to a culvert.
  claim every terrain: Terrain {
    if succeeds and holds_right_terrain(store, terrain) {
      result.through_culverts == cells.sum(source => Int(is_caught(terrain, placed, source)))
        and result.elsewhere == cells.sum(source => Int(not is_caught(terrain, placed, source)))
    }
  }

  // Whatever the store holds, the two figures come to the survey, and the first is never more.
  claim if succeeds {
    result.through_culverts <= cells.size
      and result.through_culverts + result.elsewhere == cells.size
  }

  if formats.needs_full_check(store.catalog) { _ = audit.check(store) }

  culverts = store.catalog.culverts
  var tracer = Tracer {
    store,
    sites: Set.of(culverts.values().map(culvert => culvert.cell)),
    tiles: Map(),
  }

  var counted = Set<Cell>(), through_culverts = 0
  spec sites = tracer.sites
  prove every cell: Cell {
    sites.has(cell) == any _, culvert in culverts { culvert.cell == cell }
  }

  for _, culvert in culverts {
    invariant tracer.sites == sites and tracer.store.catalog.layout == store.catalog.layout
    invariant every terrain: Terrain {
      if holds_right_terrain(store, terrain) {
        tracer.is_true_of(terrain)
          and through_culverts == terrain.sum_of_totals(counted)
          and (every cell in counted { terrain.is_last_site(cell, sites) })
          and every name, done in culverts {
            _rest.has(name) or counted.has(done.cell) or terrain.has_site_below(done.cell, sites)
          }
      }
    }

    if counted.has(culvert.cell) or tracer.has_site_below(culvert.cell) { continue }
    spec before = counted
    counted.add(culvert.cell)
    through_culverts += culvert.area
    prove every terrain: Terrain {
      if holds_right_terrain(store, terrain) { through_culverts == terrain.sum_of_totals(counted) }
    } by {
      rules.adding_one_total(terrain, before, counted, culvert.cell)
    }
  }

  prove every terrain: Terrain {
    if holds_right_terrain(store, terrain) {
      through_culverts == cells.sum(source => Int(is_caught(terrain, placed, source)))
    }
  } by {
    prove every cell in sites { counted.has(cell) or terrain.has_site_below(cell, sites) }
    rules.last_sites_add_up(terrain, sites, counted)
    prove every source in cells {
      is_caught(terrain, placed, source) == terrain.reaches(source, sites)
    }
  }

  elsewhere = store.catalog.layout.cell_count() - through_culverts
  if elsewhere < 0 {
    fail Damaged { reason: "the culverts drain more cells than the grid has" }
  }

  Totals { through_culverts, elsewhere }
}

spec fn holds_right_terrain(store: Store, terrain: Terrain) -> Bool {
  reads_match(terrain) and store.catalog.is_right_with(terrain)
}

// Which way a cell runs, until its course has been followed, and then what was found there.
type Mark = untraced(Direction) | traced(has_site_below: Bool)

// Follows courses downhill, and reads no tile twice. `sites` are the cells that have a culvert.
type Tracer { store: read Store, sites: Set<Cell>, tiles: Map<TileId, Grid<Mark>> }

// Whether `terrain` is a right terrain that bears out every mark.
spec fn Tracer.is_true_of(self, terrain: Terrain) -> Bool {
  terrain.is_right() and terrain.layout == @store.catalog.layout and every id, marks in @tiles {
    id < terrain.tiles.size and marks.extent == terrain.tiles[id].extent and every cell: Cell {
      if marks.extent.has(cell) { marks.at(cell).is_true_at(terrain, cell, @sites) }
    }
  }
}

spec fn Mark.is_true_at(self, terrain: Terrain, cell: Cell, sites: Set<Cell>) -> Bool {
  match self {
    :untraced(way) => terrain.direction(cell) == way
    :traced(has_site_below) => has_site_below == terrain.has_site_below(cell, sites)
  }
}

// Whether the water that leaves `start` goes on to a culvert. The cells on the way remember the
// answer, so a stream that many culverts feed is followed just once.
fn Tracer.has_site_below(edit self, start: Cell) -> Bool {
  claim every terrain: Terrain {
    if succeeds and reads_match(terrain) and (old self).is_true_of(terrain) {
      @is_true_of(terrain) and result == terrain.has_site_below(start, @sites)
    }
  }

  layout = @store.catalog.layout
  var course = List<Cell>(), cell = start, is_found = false
  while not is_found {
    invariant every terrain: Terrain {
      if reads_match(terrain) and (old self).is_true_of(terrain) {
        @is_true_of(terrain)
          and terrain.has_site_below(start, @sites)
            == (is_found or terrain.has_site_below(cell, @sites))
          and every passed in course {
            terrain.has_site_below(passed, @sites) == terrain.has_site_below(start, @sites)
          }
      }
    }

    // Only a wrong direction behind a good checksum could lead off the grid, or round in a loop.
    if not layout.has(cell) or course.size == layout.cell_count() {
      fail Damaged { reason: "the course from {start} reaches no sink" }
    }

    prove every terrain: Terrain {
      if terrain.runs_downhill() {
        terrain.has_site_below(cell, @sites)
          == (terrain.receiver(cell) is some(next)
            and (@sites.has(next) or terrain.has_site_below(next, @sites)))
      }
    } by {
      rules.site_is_next_or_further(terrain, cell, @sites)
    }

    match @mark(cell) {
      :traced(has_site_below) => {
        is_found = has_site_below
        break
      }
      :untraced(:sink) => break
      :untraced(way) => {
        course.push(cell)
        cell = cell.step(way)
        is_found = @sites.has(cell)
      }
    }
  }

  for passed in course {
    invariant every terrain: Terrain {
      if reads_match(terrain) and (old self).is_true_of(terrain) { @is_true_of(terrain) }
    }

    @tiles[layout.tile_of(passed)].at(passed) = :traced(is_found)
  }

  is_found
}

fn Tracer.mark(edit self, cell: Cell) -> Mark {
  claim every terrain: Terrain {
    if succeeds and reads_match(terrain) and (old self).is_true_of(terrain) {
      @is_true_of(terrain) and result.is_true_at(terrain, cell, @sites)
    }
  }

  id = @store.catalog.layout.tile_of(cell)
  if not @tiles.has(id) {
    tile = @store.tile(id)
    prove every terrain: Terrain, other: Cell {
      if reads_match(terrain) and @is_true_of(terrain) and tile.extent.has(other) {
        terrain.at(other) == tile.get(other)
      }
    } by {
      rules.tile_has_its_cells(terrain, id, other)
    }

    @tiles[id] = Grid {
      extent: tile.extent,
      values: tile.cells.map(ground => Mark.untraced(ground.direction)),
    }
  }

  @tiles[id].at(cell)
}
