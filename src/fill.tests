import ./drawing { GentleTilt, Shallow, UpTo12 }
import ./fixtures { grid_of }
import ./model { Model }

fn raised_cells(heights: Grid<Height>, max_depth: Int) -> Map<Cell, Height> {
  surface(heights, max_depth).changes_from(heights)
}

fn filled(terrain: Model, max_depth: Int) -> Model {
  var after = terrain
  for cell, height in raised_cells(grid_of(terrain), max_depth) {
    edit ground = after.heights[cell.row * terrain.columns + cell.column]
    expect height > ground
    ground = height
  }

  after
}

// The model says what the surface is. The rest is rules 10 and 11 of NOTES.md, which don't use it.
fn expect_good_fill(before: Model, max_depth: Int) {
  after = filled(before, max_depth)
  expect after == before.filled(max_depth)
  for at, code in after.codes() {
    is_pond = before.is_pond(at, max_depth)
    if is_pond or before.is_on_edge(at) { expect after.heights[at] == before.heights[at] }
    if not before.is_on_edge(at) { expect (code == 0) == is_pond }
  }

  expect raised_cells(grid_of(after), max_depth).is_empty()
}

test "a fill is the least that leaves only the ponds, and a second one changes nothing" (
  columns: UpTo12,
  rows: UpTo12,
  levels: UpTo12,
  tilt: GentleTilt,
  max_depth: Shallow,
  seed: u64,
) {
  expect_good_fill(model.rough(columns, rows, levels, tilt, seed), max_depth)
}

test "so it is in every trench of four cells and four levels, with an outlet at any level" {
  max_depth = each(0..4)
  for number in 0..4.pow(5) {
    floor = List.filled_by(5, at => number / 4.pow(at) % 4)
    expect_good_fill(model.trench(floor, wall: 4), max_depth)
  }
}

test "a sink that's exactly that deep is filled, and may rise by more" {
  pit = model.trench([13, 10, 10, 10], wall: 99)
  expect filled(pit, 2) == pit
  expect filled(pit, 3) == model.trench([13, 14, 15, 16], wall: 99)
}

test "a shallow sink may drain into a pond, and the pond stays where it was" {
  expect filled(model.trench([99, 20, 21, 10], wall: 99), 1)
    == model.trench([99, 22, 21, 10], wall: 99)
}

test "a fill may reach the greatest height, but not pass it" {
  top = 1_000_000_000
  expect filled(model.trench([top - 1, 0], wall: top), top)
    == model.trench([top - 1, top], wall: top)
  expect filled(model.trench([top, 0], wall: top), top) fails Refused {
    reason: "the fill would raise 1,1 past the limit on heights",
  }
}
