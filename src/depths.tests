import ./drawing { GentleTilt, UpTo12 }
import ./fixtures { grid_of }
import ./model { Model }

fn expect_model_depths(terrain: Model) {
  expect measure(grid_of(terrain)).values.map(depth => Int(depth))
    == List.filled_by(terrain.heights.size, at => terrain.depth(at) else 0)
}

test "each depth is what a search of the routes from that cell finds" (
  columns: UpTo12,
  rows: UpTo12,
  levels: UpTo12,
  tilt: GentleTilt,
  seed: u64,
) {
  expect_model_depths(model.rough(columns, rows, levels, tilt, seed))
}

test "so it is in every trench of five cells and four levels, with an outlet at any level" {
  for number in 0..4.pow(6) {
    expect_model_depths(model.trench(List.filled_by(6, at => number / 4.pow(at) % 4), wall: 4))
  }
}

fn depths_along(floor: [Int], wall: Int) -> List<Depth> {
  copy measure(grid_of(model.trench(floor, wall))).values[floor.size + 1..2 * floor.size + 1]
}

test "a sink spills into a lower one, but not into one at its own height" {
  expect depths_along([9, 5, 6, 4], wall: 9) == [0, 1, 0, 5]
  expect depths_along([9, 5, 6, 5, 7, 5], wall: 9) == [0, 4, 0, 4, 0, 4]
}

test "a route that ends on the edge counts that cell's height" {
  expect depths_along([7, 5, 5], wall: 9) == [0, 2, 2]
  expect depths_along([5, 5, 5], wall: 9) == [0, 0, 0]
}

test "a depth can be twice the greatest height" {
  expect depths_along([1_000_000_000, -1_000_000_000], wall: 1_000_000_000) == [0, 2_000_000_000]
}
