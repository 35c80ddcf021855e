// Checks a whole store against the rules, a few rows at a time.
//
// Water only runs downhill, so no course loops. If every total is 1 more than all that flows into
// its cell, then every total is the true count.
import ./failures { Damaged }
import ./layout { Cell }
import ./slope { Direction }
import ./store { Store }
import ./tile { Ground }

// How many sinks there are, and what their totals add up to.
pub data Sinks { count: Int = 0, area: Int = 0 }

pub fn check(terrain: Store) -> Sinks {
  var sinks = Sinks {}, row = 0
  var above = List<Ground>(), cells = List<Ground>()
  terrain.each_row(below => {
    if not cells.is_empty() {
      check_row(row, above, cells, below, edit sinks)
      row += 1
    }

    above = replace(edit cells, copy below)
  })

  check_row(row, above, cells, [], edit sinks)
  if sinks.area != terrain.catalog.layout.cell_count() {
    fail Damaged { reason: "the totals at the sinks don't add up to the number of cells" }
  }

  check_culverts(terrain)
  sinks
}

fn check_culverts(terrain: Store) {
  layout = terrain.catalog.layout
  for id, entries in terrain.catalog.culverts.entry_list()
      .group_by(entry => layout.tile_of(entry.value.cell)) {
    tile = terrain.tile(id)
    for entry in entries {
      if entry.value.area != tile.at(entry.value.cell).area {
        fail Damaged { reason: "culvert {entry.key} doesn't have its cell's total" }
      }
    }
  }
}

fn check_row(row: Int, above: [Ground], cells: [Ground], below: [Ground], edit sinks: Sinks) {
  for column, ground in cells {
    var neighbors: slope.Neighbors = [none; 8], inflow = 0
    for index in 0..8 {
      way = Direction.all[index]
      line = if way.south_step < 0 { above } else if way.south_step > 0 { below } else { cells }
      neighbor = line.get(column + way.east_step) else continue
      neighbors[index] = neighbor.height
      if is_opposite(neighbor.direction, way) { inflow += neighbor.area }
    }

    cell = Cell { column, row }
    if ground.direction != slope.downhill(ground.height, neighbors) {
      fail Damaged { reason: "cell {cell} has the wrong direction" }
    }

    if ground.area != 1 + inflow {
      fail Damaged { reason: "cell {cell} has a total of {ground.area}, but {1 + inflow} reach it" }
    }

    if ground.direction == :sink {
      sinks.count += 1
      sinks.area += ground.area
    }
  }
}

fn is_opposite(a: Direction, b: Direction) -> Bool {
  a.east_step == -b.east_step and a.south_step == -b.south_step
}
