// A sink's depth, in the terms that README.md gives it. Nothing here runs.
import ./depths { Depth }
import ./grid { Grid }
import ./layout { Cell }
import ./rules { is_near }
import ./slope { Height }

// Whether the lowest high point of the routes out of `cell` is `depth` above it.
pub spec fn has_depth(heights: Grid<Height>, cell: Cell, depth: Int) -> Bool {
  heights.extent.has(cell) and every limit: Int {
    has_way_out(heights, cell, limit) == (limit >= heights.at(cell) + depth)
  }
}

// Whether some route from `cell` ends lower than it or on the edge, with no point above `limit`.
pub spec fn has_way_out(heights: Grid<Height>, cell: Cell, limit: Int) -> Bool {
  any end: Cell {
    are_linked(heights, cell, end, limit) and is_exit(heights, cell, end)
  }
}

pub spec fn is_exit(heights: Grid<Height>, start: Cell, end: Cell) -> Bool {
  heights.extent.has(start)
    and heights.extent.has(end)
    and (heights.at(end) < heights.at(start) or heights.extent.has_on_edge(end))
}

pub spec fn are_linked(heights: Grid<Height>, start: Cell, end: Cell, limit: Int) -> Bool {
  opaque

  claim if result {
    is_under(heights, start, limit) and is_under(heights, end, limit)
  }

  any route: Route { route.links(heights, start, end, limit) }
}

pub spec fn is_under(heights: Grid<Height>, cell: Cell, limit: Int) -> Bool {
  heights.extent.has(cell) and heights.at(cell) <= limit
}

spec data Route { cells: List<Cell> }

spec fn Route.links(self, heights: Grid<Height>, start: Cell, end: Cell, limit: Int) -> Bool {
  @cells.size > 0
    and @cells[0] == start
    and @cells[@cells.size - 1] == end
    and (every cell in @cells { is_under(heights, cell, limit) })
    and every at in 1..@cells.size { is_near(@cells[at - 1], @cells[at]) }
}

proof fn route_links(heights: Grid<Height>, route: Route, start: Cell, end: Cell, limit: Int) {
  require route.links(heights, start, end, limit)
  claim are_linked(heights, start, end, limit)
}

pub proof fn neighbors_are_linked(heights: Grid<Height>, a: Cell, b: Cell, limit: Int) {
  require is_near(a, b), is_under(heights, a, limit), is_under(heights, b, limit)
  claim are_linked(heights, a, b, limit)

  route_links(heights, Route { cells: [a, b] }, a, b, limit)
}

pub proof fn links_go_both_ways(heights: Grid<Height>, a: Cell, b: Cell, limit: Int) {
  require are_linked(heights, a, b, limit)
  claim are_linked(heights, b, a, limit)

  prove every route: Route {
    if route.links(heights, a, b, limit) { are_linked(heights, b, a, limit) }
  } by {
    route_links(heights, Route { cells: route.cells.reversed() }, b, a, limit)
  }
}

pub proof fn links_join_up(heights: Grid<Height>, a: Cell, b: Cell, c: Cell, limit: Int) {
  require are_linked(heights, a, b, limit), are_linked(heights, b, c, limit)
  claim are_linked(heights, a, c, limit)

  prove every first: Route, second: Route {
    if first.links(heights, a, b, limit) and second.links(heights, b, c, limit) {
      are_linked(heights, a, c, limit)
    }
  } by {
    route_links(heights, Route { cells: first.cells + second.cells }, a, c, limit)
  }
}

// A link stays if the limit is no lower, and the ground is no higher.
pub proof fn link_stays(
  heights: Grid<Height>,
  a: Cell,
  b: Cell,
  limit: Int,
  other: Grid<Height>,
  other_limit: Int,
) {
  require are_linked(heights, a, b, limit)
  require every cell: Cell {
    if is_under(heights, cell, limit) { is_under(other, cell, other_limit) }
  }

  claim are_linked(other, a, b, other_limit)

  prove every route: Route {
    if route.links(heights, a, b, limit) { are_linked(other, a, b, other_limit) }
  } by {
    route_links(other, route, a, b, other_limit)
  }
}

// What no step under `limit` changes is the same at both ends of a link.
pub proof fn link_keeps(
  heights: Grid<Height>,
  a: Cell,
  b: Cell,
  limit: Int,
  label: fn(Cell) -> Int,
) {
  require are_linked(heights, a, b, limit)
  require every from: Cell, to: Cell {
    if is_near(from, to) and is_under(heights, from, limit) and is_under(heights, to, limit) {
      label(from) == label(to)
    }
  }

  claim label(a) == label(b)

  prove every route: Route {
    if route.links(heights, a, b, limit) { label(a) == label(b) }
  } by {
    prove every at in 0..route.cells.size { label(route.cells[at]) == label(a) }
  }
}

// Going north reaches the edge, over whatever is in the way.
pub proof fn every_cell_has_a_way_out(heights: Grid<Height>, cell: Cell) {
  require heights.extent.has(cell)
  decreases cell.row
  claim are_linked(heights, cell, Cell { ..cell, row: heights.extent.top }, 1_000_000_000)

  if cell.row == heights.extent.top {
    neighbors_are_linked(heights, cell, cell, 1_000_000_000)
  } else {
    above = Cell { ..cell, row: cell.row - 1 }
    every_cell_has_a_way_out(heights, above)
    links_join_up(heights, cell, above, Cell { ..cell, row: heights.extent.top }, 1_000_000_000)
  }
}

pub proof fn edge_has_no_depth(heights: Grid<Height>, cell: Cell) {
  require heights.extent.has_on_edge(cell)
  claim every depth: Depth { has_depth(heights, cell, depth) == (depth == 0) }

  prove every limit: Int {
    has_way_out(heights, cell, limit) == (limit >= heights.at(cell))
  } by {
    if limit >= heights.at(cell) { neighbors_are_linked(heights, cell, cell, limit) }
  }
}

pub proof fn way_out_is_shared(heights: Grid<Height>, a: Cell, b: Cell, limit: Int) {
  require are_linked(heights, a, b, limit), heights.at(b) <= heights.at(a)
  claim if has_way_out(heights, b, limit) { has_way_out(heights, a, limit) }

  prove every end: Cell {
    if are_linked(heights, b, end, limit) { are_linked(heights, a, end, limit) }
  } by {
    links_join_up(heights, a, b, end, limit)
  }
}
