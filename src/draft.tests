import random
import system { FakeDisk }
import ./audit
import ./catalog { Catalog }
import ./drawing { SteepTilt, UpTo12 }
import ./fixtures { create_store, expect_agreement }
import ./model { Model }

with Fs, Disk, FileInfo, FileControl = FakeDisk.new()

// Reshapes both the store and the model, and returns the tiles that were rewritten.
fn reshape_both(edit terrain: Model, changes: [(Int, Int, Int)]) -> List<TileId> {
  codes_before = terrain.codes()
  var heights = Map<Cell, Height>()
  for (column, row, height) in changes {
    heights[Cell { column, row }] = height
    terrain.heights[row * terrain.columns + column] = height
  }

  editor = store.open_to_edit("s")
  var draft = Draft(editor.store), turned = 0
  for at, code in terrain.codes() { turned += Int(code != codes_before[at]) }
  expect draft.reshape(heights) == turned
  tiles = draft.into_changed_tiles()
  next = Catalog { ..editor.store.catalog, edits: editor.store.catalog.edits + 1 }
  expect editor.commit(next, tiles) is none
  expect_agreement("s", terrain)
  expect audit.check(store.open("s")).area == terrain.heights.size
  tiles.keys().sorted()
}

test "after any edits, the store agrees with a fresh count" (
  columns: UpTo12,
  rows: UpTo12,
  tile_side: UpTo12,
  levels: UpTo12,
  tilt: SteepTilt,
  seed: u64,
) {
  var terrain = model.rough(columns, rows, levels, tilt, seed), rng = random.new(seed)
  create_store("s", terrain, tile_side)
  for count in [1, 2, 5, 20, 1, 100] {
    _ = reshape_both(edit terrain, List.filled_by(count, _ => {
      (column, row) = (rng.below(columns), rng.below(rows))
      (column, row, terrain.heights[row * columns + column] + rng.below(13) - 6)
    }))
  }
}

test "a river can be dammed, and then made to run backward" {
  var terrain = Model { columns: 6, rows: 1, heights: [6, 5, 4, 3, 2, 1] }
  create_store("s", terrain, each(1..4))
  _ = reshape_both(edit terrain, [(3, 0, 9)])
  expect terrain.areas() == [1, 2, 3, 1, 2, 3]
  _ = reshape_both(edit terrain, List.filled_by(6, column => (column, 0, column)))
  expect terrain.areas() == [6, 5, 4, 3, 2, 1]
}

// A valley that runs south along column 2, in a single stack of ten tiles.
fn long_valley() -> Model {
  heights = List.filled_by(5 * 50, at => 100 * (at % 5 - 2).abs() + 1000 - 10 * (at / 5))
  Model { columns: 5, rows: 50, heights }
}

test "a detour that rejoins its river leaves the tiles downstream alone" {
  var terrain = long_valley()
  create_store("s", terrain, 5)
  expect reshape_both(edit terrain, [(2, 7, 1025), (3, 7, 930)]) == [1]
}

test "a dam lowers the totals all the way down, and leaves the tiles upstream alone" {
  var terrain = long_valley()
  create_store("s", terrain, 5)
  expect reshape_both(edit terrain, [(2, 32, 2000)]) == [6, 7, 8, 9]
}
