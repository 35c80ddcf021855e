// Rules 1 to 3 of NOTES.md, stated for a whole terrain. The engine never holds one, so nothing here
// runs. It's what the claims about creating and editing a store are written in.
part proofs/counting, proofs/changing, proofs/catching

import ./flow
import ./grid { Grid }
import ./layout { Cell, Layout, TileId }
import ./slope { Direction, Height }
import ./tile { Ground, Tile }

// The tiles are in order of number. While a store is being created, the last ones are missing.
pub spec data Terrain { layout: Layout, tiles: List<Tile> }

// Every cell is there, runs the way that rule 1 says, and has the total that rule 2 says.
pub spec fn Terrain.is_right(self) -> Bool {
  @is_whole() and @runs_downhill() and @has_true_totals()
}

pub spec fn Terrain.is_whole(self) -> Bool {
  @tiles.size == @layout.tile_count() and @is_well_cut()
}

pub spec fn Terrain.is_well_cut(self) -> Bool {
  @tiles.size <= @layout.tile_count()
    and every id, tile in @tiles { tile.extent == @layout.extent_of(id) }
}

// Returns none for a cell that's off the grid, or whose tile is missing.
pub spec fn Terrain.at(self, cell: Cell) -> Ground? {
  opaque

  claim if result is not none { @layout.has(cell) }
  claim if @is_whole() and @layout.has(cell) { result is not none }

  if not @layout.has(cell) { return none }
  tile = try @tiles.get(@layout.tile_of(cell))
  tile.get(cell)
}

pub spec fn Terrain.height(self, cell: Cell) -> Height? { @at(cell)?.height }
pub spec fn Terrain.direction(self, cell: Cell) -> Direction? { @at(cell)?.direction }
pub spec fn Terrain.area(self, cell: Cell) -> Int { @at(cell)?.area else 0 }

// Whether these are the cells of that row. A row beyond the grid's edge is empty.
pub spec fn Terrain.has_row(self, row: Int, cells: [Ground]) -> Bool {
  if not 0 <= row < @layout.rows { return cells.is_empty() }
  cells.size == @layout.columns
    and every column, ground in cells { @at(Cell { column, row }) == ground }
}

// Whether these are the heights of all its cells.
pub spec fn Terrain.has_grid(self, heights: Grid<Height>) -> Bool {
  heights.extent == @layout.whole() and every cell: Cell {
    if @layout.has(cell) { @height(cell) == heights.at(cell) }
  }
}

// Whether these are the heights of its first rows, one row after another.
pub spec fn Terrain.starts_with(self, rows: Int, heights: [Height]) -> Bool {
  heights.size == rows * @layout.columns and every cell: Cell {
    if @layout.has(cell) and cell.row < rows {
      @height(cell) == heights.get(cell.row * @layout.columns + cell.column)
    }
  }
}

pub spec fn Terrain.runs_downhill(self) -> Bool {
  every cell: Cell { @runs_downhill_at(cell) }
}

// The claims of `slope.downhill` say which neighbor it picks.
pub spec fn Terrain.runs_downhill_at(self, cell: Cell) -> Bool {
  ground = @at(cell) else return true
  ground.direction == slope.downhill(ground.height, @neighbors(cell))
}

pub spec fn Terrain.neighbors(self, cell: Cell) -> slope.Neighbors {
  require @layout.has(cell)

  [
    @height(cell.step(:north)),
    @height(cell.step(:northeast)),
    @height(cell.step(:east)),
    @height(cell.step(:southeast)),
    @height(cell.step(:south)),
    @height(cell.step(:southwest)),
    @height(cell.step(:west)),
    @height(cell.step(:northwest)),
  ]
}

// The cell that this one's direction points to, or none for a sink.
pub spec fn Terrain.receiver(self, cell: Cell) -> Cell? {
  way = try @direction(cell)
  if way == :sink { none } else { cell.step(way) }
}

// Whether the rain on `from` passes through `to`. A course ends where it can't go on downhill.
pub spec fn Terrain.drains_through(self, from: Cell, to: Cell) -> Bool {
  decreases @elevation(from)

  from == to
    or (@receiver(from) is some(next)
      and @elevation(next) < @elevation(from)
      and @drains_through(next, to))
}

// How far a cell is above the lowest possible ground.
spec fn Terrain.elevation(self, cell: Cell) -> Int {
  (@height(cell) else 1_000_000_000) + 1_000_000_000
}

// A fresh count of the land upstream, which reads no total.
pub spec fn Terrain.upstream(self, cell: Cell) -> Int {
  @layout.cells().sum(source => Int(@drains_through(source, cell)))
}

// Whether the rain on `from` passes through any of the sites.
pub spec fn Terrain.reaches(self, from: Cell, sites: Set<Cell>) -> Bool {
  any site in sites { @drains_through(from, site) }
}

// A fresh count of the land that drains through some site, however many of them it passes.
pub spec fn Terrain.land_through(self, sites: Set<Cell>) -> Int {
  @layout.cells().sum(source => Int(@reaches(source, sites)))
}

pub spec fn Terrain.has_true_totals(self) -> Bool {
  every cell: Cell {
    if @layout.has(cell) { @area(cell) == @upstream(cell) }
  }
}

// A cell's total, less all that flows into it. The engine keeps this at 1, the cell's own rain.
pub spec fn Terrain.balance(self, cell: Cell) -> Int {
  @tiles.sum(tile => flow.balance(tile, [], cell))
}

pub spec fn Terrain.is_balanced(self) -> Bool {
  every cell: Cell { @balance(cell) == Int(@layout.has(cell)) }
}

// That's all it takes to keep rule 2, since no course loops.
pub proof fn balanced_totals_are_true(terrain: Terrain) {
  require terrain.is_whole(), terrain.runs_downhill()
  claim terrain.is_balanced() == terrain.has_true_totals()

  if terrain.is_balanced() {
    prove every cell: Cell {
      if terrain.layout.has(cell) { terrain.area(cell) == terrain.upstream(cell) }
    } by {
      total_is_true(terrain, cell)
    }
  }

  if terrain.has_true_totals() {
    prove every cell: Cell { terrain.balance(cell) == Int(terrain.layout.has(cell)) } by {
      true_total_balances(terrain, cell)
    }
  }
}

// Replaces a tile, or adds the next one.
pub spec fn Terrain.with_tile(self, id: Int, tile: Tile) -> Terrain {
  require 0 <= id <= @tiles.size

  Terrain {
    layout: @layout,
    tiles: if id < @tiles.size { @tiles.with_item_at(id, tile) } else { @tiles + [tile] },
  }
}

// Replaces each tile that `newer` has.
pub spec fn Terrain.with_tiles(self, newer: Map<TileId, Tile>) -> Terrain {
  opaque

  claim result.layout == @layout and result.tiles.size == @tiles.size
  claim every id, tile in result.tiles { tile == (newer.get(id) else @tiles[id]) }

  Terrain {
    layout: @layout,
    tiles: range_list(0, @tiles.size).map(id => newer.get(id) else @tiles[id]),
  }
}

// Whether it has these heights, and those of `before` everywhere else.
pub spec fn Terrain.has_heights(self, before: Terrain, heights: Map<Cell, Height>) -> Bool {
  every cell: Cell {
    @height(cell) == (heights.get(cell) else before.height(cell))
  }
}

// Whether only totals differ.
pub spec fn Terrain.has_shape_of(self, other: Terrain) -> Bool {
  @layout == other.layout and every cell: Cell {
    @height(cell) == other.height(cell) and @direction(cell) == other.direction(cell)
  }
}

// Water never runs uphill, along the level or off the grid.
pub proof fn water_only_falls(terrain: Terrain, cell: Cell) {
  require terrain.runs_downhill()
  claim if terrain.receiver(cell) is some(next) {
    terrain.height(cell) is some(high) and terrain.height(next) is some(low) and low < high
  }
}

// Rule 3: no land is lost or counted twice.
pub proof fn sinks_add_up(terrain: Terrain) {
  require terrain.is_right()
  claim terrain.layout.cells().sum(cell => terrain.area_if_sink(cell))
    == terrain.layout.cell_count()

  cells = terrain.layout.cells()
  prove every source in cells { terrain.along(source, cell => terrain.sinks_at(cell)) == 1 } by {
    reaches_one_sink(terrain, source)
  }

  weigh_upstream(terrain, cell => terrain.sinks_at(cell))
  sum_bounds(cells, source => terrain.along(source, cell => terrain.sinks_at(cell)), 1, 1)
}

spec fn Terrain.sinks_at(self, cell: Cell) -> Bool { @direction(cell) == :sink }

spec fn Terrain.area_if_sink(self, cell: Cell) -> Int {
  if @sinks_at(cell) { @area(cell) } else { 0 }
}
