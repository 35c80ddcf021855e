import system { FakeDisk }
import ./drawing { SteepTilt, UpTo12 }
import ./fixtures
import ./model { Model }

with Fs, Disk, FileInfo, FileControl = FakeDisk.new()

fn expect_built_right(terrain: Model, tile_side: Int) {
  fixtures.create_store("s", terrain, tile_side)
  fixtures.expect_agreement("s", terrain)
}

test "a new terrain agrees with the model" (
  columns: UpTo12,
  rows: UpTo12,
  tile_side: UpTo12,
  levels: UpTo12,
  tilt: SteepTilt,
  seed: u64,
) {
  expect_built_right(model.rough(columns, rows, levels, tilt, seed), tile_side)
}

test "a river may leave a tile and come back to it many times" {
  heights: List<Int> = [
    20, 19, 18, 17,
    90, 90, 90, 16,
    12, 13, 14, 15,
    11, 90, 90, 90,
    10, 9, 8, 7,
  ]

  expect_built_right(Model { columns: 4, rows: 5, heights }, each(1..6))
}
