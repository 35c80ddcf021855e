// Rules 10 and 11 of NOTES.md, and the terms that `fill.surface` is proved in. Nothing here runs.
import ./depths { Depth }
import ./grid { Grid }
import ./layout { Cell }
import ./routes { are_linked, has_way_out }
import ./rules { Terrain, is_near }
import ./slope { Height }

// Whether the heights of `after` are what a fill makes of those of `before`.
pub spec fn is_filled_terrain(before: Terrain, after: Terrain, max_depth: Depth) -> Bool {
  any from: Grid<Height>, to: Grid<Height> {
    before.has_grid(from) and after.has_grid(to) and is_fill(from, to, max_depth)
  }
}

// Whether `after` drains, and no surface that does is lower than it anywhere.
pub spec fn is_fill(before: Grid<Height>, after: Grid<Height>, max_depth: Depth) -> Bool {
  drains(before, after, max_depth) and every other: Grid<Height>, cell: Cell {
    if drains(before, other, max_depth) and before.extent.has(cell) {
      after.at(cell) <= other.at(cell)
    }
  }
}

// Whether ponds and the edge keep their heights, and every other cell has a lower neighbor, and is
// no lower than it was.
pub spec fn drains(before: Grid<Height>, after: Grid<Height>, max_depth: Depth) -> Bool {
  after.extent == before.extent and every cell: Cell {
    if is_outlet(before, cell, max_depth) {
      after.at(cell) == before.at(cell)
    } else if before.extent.has(cell) {
      after.at(cell) >= before.at(cell) and has_lower_neighbor(after, cell)
    } else {
      true
    }
  }
}

pub spec fn is_outlet(heights: Grid<Height>, cell: Cell, max_depth: Depth) -> Bool {
  heights.extent.has_on_edge(cell) or is_pond(heights, cell, max_depth)
}

// A cell that's on the edge or has a lower neighbor always has a way out.
pub spec fn is_pond(heights: Grid<Height>, cell: Cell, max_depth: Depth) -> Bool {
  heights.extent.has(cell) and not has_way_out(heights, cell, heights.at(cell) + max_depth)
}

pub spec fn has_lower_neighbor(heights: Grid<Height>, cell: Cell) -> Bool {
  any other: Cell { is_lower_neighbor(heights, cell, other) }
}

pub spec fn is_lower_neighbor(heights: Grid<Height>, cell: Cell, other: Cell) -> Bool {
  heights.extent.has(cell)
    and heights.extent.has(other)
    and is_near(cell, other)
    and heights.at(other) < heights.at(cell)
}

// Rule 10: away from the edge, the cells with no lower neighbor are exactly the ponds.
pub proof fn only_ponds_are_left(
  before: Grid<Height>,
  after: Grid<Height>,
  max_depth: Depth,
  cell: Cell,
) {
  require is_fill(before, after, max_depth)
  require before.extent.has(cell), not before.extent.has_on_edge(cell)
  claim has_lower_neighbor(after, cell) != is_pond(before, cell, max_depth)

  if is_pond(before, cell, max_depth) {
    prove every other: Cell { not is_lower_neighbor(after, cell, other) } by {
      if is_lower_neighbor(before, cell, other) {
        routes.neighbors_are_linked(before, cell, other, before.at(cell) + max_depth)
      }
    }
  }
}

// Those are the cells that a store calls sinks.
pub proof fn sinks_have_no_lower_neighbor(terrain: Terrain, heights: Grid<Height>, cell: Cell) {
  require terrain.is_right(), terrain.has_grid(heights), terrain.layout.has(cell)
  claim (terrain.direction(cell) == :sink) != has_lower_neighbor(heights, cell)

  prove terrain.runs_downhill_at(cell)

  prove every other: Cell {
    if is_lower_neighbor(heights, cell, other) { terrain.direction(cell) != :sink }
  }
}

// Rule 11. Raising the ground opens no way out, so every pond is still one.
pub proof fn filling_again_changes_nothing(
  before: Grid<Height>,
  once: Grid<Height>,
  max_depth: Depth,
) {
  require is_fill(before, once, max_depth)

  // The ground as it stands is a fill of itself, so a second fill isn't refused.
  claim is_fill(once, once, max_depth)
  claim every twice: Grid<Height>, cell: Cell {
    if is_fill(once, twice, max_depth) and once.extent.has(cell) { twice.at(cell) == once.at(cell) }
  }

  prove every cell: Cell, end: Cell {
    if is_pond(before, cell, max_depth) and are_linked(once, cell, end, once.at(cell) + max_depth) {
      not routes.is_exit(once, cell, end)
    }
  } by {
    // The same route was there before the fill, and was no higher.
    limit = before.at(cell) + max_depth
    routes.link_stays(once, cell, end, limit, before, limit)
  }

  prove drains(once, once, max_depth)
}
