// Works out how much land drains through the culverts, all together.
//
// Their totals can't just be added up, since the land above one culvert is also above each that's
// downstream of it. So only the last on each course counts, and only once for its cell.
import ./audit
import ./failures { Damaged }
import ./grid { Grid }
import ./layout { Cell, TileId }
import ./slope { Direction }
import ./store { Store }

// The cells whose water passes through at least one culvert, and the rest of the survey.
pub data Totals { through_culverts: Int, elsewhere: Int }

pub fn measure(terrain: Store) -> Totals {
  // An older store lists no checksums, so only a full check can tie its pages to its culverts.
  if terrain.catalog.page_checksums.is_empty() { _ = audit.check(terrain) }

  culverts = terrain.catalog.culverts
  sites = Set.of(culverts.values().map(culvert => culvert.cell))
  var tracer = Tracer { terrain, sites, tiles: Map() }, counted = Set<Cell>(), through_culverts = 0
  for _, culvert in culverts {
    if counted.has(culvert.cell) or tracer.has_site_below(culvert.cell) { continue }
    counted.add(culvert.cell)
    through_culverts += culvert.area
  }

  elsewhere = terrain.catalog.layout.cell_count() - through_culverts
  if elsewhere < 0 {
    fail Damaged { reason: "the culverts drain more cells than the grid has" }
  }

  Totals { through_culverts, elsewhere }
}

// Which way a cell runs, until its course has been followed, and then what was found there.
type Mark = untraced(Direction) | traced(has_site_below: Bool)

// Follows courses downhill, and reads no tile twice. `sites` are the cells that have a culvert.
type Tracer { terrain: read Store, sites: Set<Cell>, tiles: Map<TileId, Grid<Mark>> }

// Whether the water that leaves `start` goes on to a culvert. The cells on the way remember the
// answer, so a stream that many culverts feed is followed just once.
fn Tracer.has_site_below(edit self, start: Cell) -> Bool {
  layout = @terrain.catalog.layout
  var course = List<Cell>(), cell = start, is_found = false
  while not is_found {
    // Only a wrong direction behind a good checksum could lead off the grid, or round in a loop.
    if not layout.has(cell) or course.size == layout.cell_count() {
      fail Damaged { reason: "the course from {start} reaches no sink" }
    }

    match @mark(cell) {
      :traced(has_site_below) => {
        is_found = has_site_below
        break
      }
      :untraced(:sink) => break
      :untraced(way) => {
        course.push(cell)
        cell = cell.step(way)
        is_found = @sites.has(cell)
      }
    }
  }

  for passed in course {
    @tiles[layout.tile_of(passed)].at(passed) = :traced(is_found)
  }

  is_found
}

fn Tracer.mark(edit self, cell: Cell) -> Mark {
  id = @terrain.catalog.layout.tile_of(cell)
  if not @tiles.has(id) {
    tile = @terrain.tile(id)
    @tiles[id] = Grid {
      extent: tile.extent,
      values: tile.cells.map(ground => Mark.untraced(ground.direction)),
    }
  }

  @tiles[id].at(cell)
}
