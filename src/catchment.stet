// Works out how much land drains through the culverts, all together.
//
// Their totals can't just be added up, since the land above one culvert is also above each that's
// downstream of it. So only the last on each course counts, and only once for its cell.
import ./audit
import ./culverts { Culverts }
import ./failures { Damaged }
import ./formats
import ./grid { Grid }
import ./layout { Cell, TileId }
import ./rules { Terrain }
import ./slope { Direction }
import ./store { Store }

// The cells whose water passes through at least one culvert, and the rest of the survey.
pub data Totals { through_culverts: Int, elsewhere: Int }

// Whether the rain on `source` passes through any of the culverts.
spec fn is_caught(stored: Terrain, culverts: Culverts, source: Cell) -> Bool {
  any _, culvert in culverts { stored.drains_through(source, culvert.cell) }
}

pub fn measure(terrain: Store) -> Totals {
  spec cells = terrain.catalog.layout.cells()
  spec placed = terrain.catalog.culverts

  // If the store is right, each cell is counted once, by whether its water comes to a culvert.
  claim every stored: Terrain {
    if succeeds and holds_right_terrain(terrain, stored) {
      result.through_culverts == cells.sum(source => Int(is_caught(stored, placed, source)))
        and result.elsewhere == cells.sum(source => Int(not is_caught(stored, placed, source)))
    }
  }

  // Whatever the store holds, the two figures come to the survey, and the first is never more.
  claim if succeeds {
    result.through_culverts <= cells.size
      and result.through_culverts + result.elsewhere == cells.size
  }

  if formats.needs_full_check(terrain.catalog) { _ = audit.check(terrain) }

  culverts = terrain.catalog.culverts
  var tracer = Tracer {
    terrain,
    sites: Set.of(culverts.values().map(culvert => culvert.cell)),
    tiles: Map(),
  }

  var counted = Set<Cell>(), through_culverts = 0
  spec sites = tracer.sites
  prove every cell: Cell {
    sites.has(cell) == any _, culvert in culverts { culvert.cell == cell }
  }

  for _, culvert in culverts {
    invariant tracer.sites == sites and tracer.terrain.catalog.layout == terrain.catalog.layout
    invariant every stored: Terrain {
      if holds_right_terrain(terrain, stored) {
        tracer.is_true_of(stored)
          and through_culverts == stored.sum_of_totals(counted)
          and (every cell in counted { stored.is_last_site(cell, sites) })
          and every name, done in culverts {
            _rest.has(name) or counted.has(done.cell) or stored.has_site_below(done.cell, sites)
          }
      }
    }

    if counted.has(culvert.cell) or tracer.has_site_below(culvert.cell) { continue }
    spec before = counted
    counted.add(culvert.cell)
    through_culverts += culvert.area
    prove every stored: Terrain {
      if holds_right_terrain(terrain, stored) { through_culverts == stored.sum_of_totals(counted) }
    } by {
      rules.adding_one_total(stored, before, counted, culvert.cell)
    }
  }

  prove every stored: Terrain {
    if holds_right_terrain(terrain, stored) {
      through_culverts == cells.sum(source => Int(is_caught(stored, placed, source)))
    }
  } by {
    prove every cell in sites { counted.has(cell) or stored.has_site_below(cell, sites) }
    rules.last_sites_add_up(stored, sites, counted)
    prove every source in cells {
      is_caught(stored, placed, source) == stored.reaches(source, sites)
    }
  }

  elsewhere = terrain.catalog.layout.cell_count() - through_culverts
  if elsewhere < 0 {
    fail Damaged { reason: "the culverts drain more cells than the grid has" }
  }

  Totals { through_culverts, elsewhere }
}

spec fn holds_right_terrain(terrain: Store, stored: Terrain) -> Bool {
  store.reads_match(stored) and terrain.catalog.is_right_with(stored)
}

// Which way a cell runs, until its course has been followed, and then what was found there.
type Mark = untraced(Direction) | traced(has_site_below: Bool)

// Follows courses downhill, and reads no tile twice. `sites` are the cells that have a culvert.
type Tracer { terrain: read Store, sites: Set<Cell>, tiles: Map<TileId, Grid<Mark>> }

// Whether `stored` is a right terrain that bears out every mark.
spec fn Tracer.is_true_of(self, stored: Terrain) -> Bool {
  stored.is_right() and stored.layout == @terrain.catalog.layout and every id, marks in @tiles {
    id < stored.tiles.size and marks.extent == stored.tiles[id].extent and every cell: Cell {
      if marks.extent.has(cell) { marks.at(cell).is_true_at(stored, cell, @sites) }
    }
  }
}

spec fn Mark.is_true_at(self, stored: Terrain, cell: Cell, sites: Set<Cell>) -> Bool {
  match self {
    :untraced(way) => stored.direction(cell) == way
    :traced(has_site_below) => has_site_below == stored.has_site_below(cell, sites)
  }
}

// Whether the water that leaves `start` goes on to a culvert. The cells on the way remember the
// answer, so a stream that many culverts feed is followed just once.
fn Tracer.has_site_below(edit self, start: Cell) -> Bool {
  claim every stored: Terrain {
    if succeeds and store.reads_match(stored) and (old self).is_true_of(stored) {
      @is_true_of(stored) and result == stored.has_site_below(start, @sites)
    }
  }

  layout = @terrain.catalog.layout
  var course = List<Cell>(), cell = start, is_found = false
  while not is_found {
    invariant every stored: Terrain {
      if store.reads_match(stored) and (old self).is_true_of(stored) {
        @is_true_of(stored)
          and stored.has_site_below(start, @sites)
            == (is_found or stored.has_site_below(cell, @sites))
          and every passed in course {
            stored.has_site_below(passed, @sites) == stored.has_site_below(start, @sites)
          }
      }
    }

    // Only a wrong direction behind a good checksum could lead off the grid, or round in a loop.
    if not layout.has(cell) or course.size == layout.cell_count() {
      fail Damaged { reason: "the course from {start} reaches no sink" }
    }

    prove every stored: Terrain {
      if stored.runs_downhill() {
        stored.has_site_below(cell, @sites)
          == (stored.receiver(cell) is some(next)
            and (@sites.has(next) or stored.has_site_below(next, @sites)))
      }
    } by {
      rules.site_is_next_or_further(stored, cell, @sites)
    }

    match @mark(cell) {
      :traced(has_site_below) => {
        is_found = has_site_below
        break
      }
      :untraced(:sink) => break
      :untraced(way) => {
        course.push(cell)
        cell = cell.step(way)
        is_found = @sites.has(cell)
      }
    }
  }

  for passed in course {
    invariant every stored: Terrain {
      if store.reads_match(stored) and (old self).is_true_of(stored) { @is_true_of(stored) }
    }

    @tiles[layout.tile_of(passed)].at(passed) = :traced(is_found)
  }

  is_found
}

fn Tracer.mark(edit self, cell: Cell) -> Mark {
  claim every stored: Terrain {
    if succeeds and store.reads_match(stored) and (old self).is_true_of(stored) {
      @is_true_of(stored) and result.is_true_at(stored, cell, @sites)
    }
  }

  id = @terrain.catalog.layout.tile_of(cell)
  if not @tiles.has(id) {
    tile = @terrain.tile(id)
    prove every stored: Terrain, other: Cell {
      if store.reads_match(stored) and @is_true_of(stored) and tile.extent.has(other) {
        stored.at(other) == tile.get(other)
      }
    } by {
      rules.tile_has_its_cells(stored, id, other)
    }

    @tiles[id] = Grid {
      extent: tile.extent,
      values: tile.cells.map(ground => Mark.untraced(ground.direction)),
    }
  }

  @tiles[id].at(cell)
}
