// Why the land that drains through some sites is that of the last one on each course.
part of rules

pub spec fn Terrain.has_site_below(self, cell: Cell, sites: Set<Cell>) -> Bool {
  opaque

  @receiver(cell) is some(next) and @reaches(next, sites)
}

pub spec fn Terrain.is_last_site(self, cell: Cell, sites: Set<Cell>) -> Bool {
  sites.has(cell) and not @has_site_below(cell, sites)
}

proof fn reaches_here_or_below(terrain: Terrain, cell: Cell, sites: Set<Cell>) {
  require terrain.runs_downhill()
  claim terrain.reaches(cell, sites) == (sites.has(cell) or terrain.has_site_below(cell, sites))
}

pub proof fn site_is_next_or_further(terrain: Terrain, cell: Cell, sites: Set<Cell>) {
  require terrain.runs_downhill()
  claim terrain.has_site_below(cell, sites)
    == (terrain.receiver(cell) is some(next)
      and (sites.has(next) or terrain.has_site_below(next, sites)))

  if terrain.receiver(cell) is some(next) { reaches_here_or_below(terrain, next, sites) }
}

// A course that has any site has just one last site.
proof fn passes_one_last_site(terrain: Terrain, source: Cell, sites: Set<Cell>) {
  require terrain.runs_downhill(), terrain.layout.has(source)
  decreases terrain.elevation(source)
  claim terrain.along(source, cell => terrain.is_last_site(cell, sites))
    == Int(terrain.reaches(source, sites))

  first_step(terrain, source, cell => terrain.is_last_site(cell, sites))
  water_only_falls(terrain, source)
  reaches_here_or_below(terrain, source, sites)
  if terrain.receiver(source) is some(next) { passes_one_last_site(terrain, next, sites) }
}

pub spec fn Terrain.sum_of_totals(self, chosen: Set<Cell>) -> Int {
  @layout.cells().sum(cell => if chosen.has(cell) { @area(cell) } else { 0 })
}

pub proof fn adding_one_total(terrain: Terrain, before: Set<Cell>, after: Set<Cell>, added: Cell) {
  require terrain.layout.has(added), not before.has(added)
  require every cell: Cell { after.has(cell) == (before.has(cell) or cell == added) }
  claim terrain.sum_of_totals(after) == terrain.sum_of_totals(before) + terrain.area(added)

  layout.sum_differs_at_cell(
    terrain.layout.whole(),
    added,
    cell => if after.has(cell) { terrain.area(cell) } else { 0 },
    cell => if before.has(cell) { terrain.area(cell) } else { 0 },
  )
}

pub proof fn last_sites_add_up(terrain: Terrain, sites: Set<Cell>, last_sites: Set<Cell>) {
  require terrain.is_right()
  require every cell: Cell { last_sites.has(cell) == terrain.is_last_site(cell, sites) }
  claim terrain.sum_of_totals(last_sites) == terrain.land_through(sites)

  cells = terrain.layout.cells()
  prove every source in cells {
    terrain.along(source, cell => terrain.is_last_site(cell, sites))
      == Int(terrain.reaches(source, sites))
  } by {
    passes_one_last_site(terrain, source, sites)
  }

  weigh_upstream(terrain, cell => terrain.is_last_site(cell, sites))
}
