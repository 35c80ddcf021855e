import io
import system { FakeDisk }
import ./model { Model }

with Fs, Disk, FileInfo, FileControl = FakeDisk.new()

fn expect_agreement(terrain: Model, tile_side: Int) {
  layout = Layout { columns: terrain.columns, rows: terrain.rows, tile_side }
  pages = PageFile { file: io.open_to_write("tiles"), layout }
  var rows_read = 0
  build(pages, () => {
    rows_read += 1
    terrain.heights[(rows_read - 1) * layout.columns..rows_read * layout.columns].map(
      it => Height(it)
    )
  })

  (codes, areas) = (terrain.codes(), terrain.areas())
  var at_sinks = 0
  for id in 0..layout.tile_count() {
    tile = pages.read(id)
    for slot, ground in tile.cells {
      cell = tile.extent.cell_at(slot)
      at = cell.row * layout.columns + cell.column
      expect ground.height == terrain.heights[at]
      expect ground.direction.code == codes[at] and ground.area == areas[at]
      if ground.direction == :sink { at_sinks += ground.area }
    }
  }

  expect at_sinks == terrain.heights.size
}

type UpTo12 = Int where 1 <= it <= 12
type Tilt = Int where -3 <= it <= 3

test "a new terrain agrees with the model" (
  columns: UpTo12,
  rows: UpTo12,
  tile_side: UpTo12,
  levels: UpTo12,
  tilt: Tilt,
  seed: u64,
) {
  expect_agreement(model.rough(columns, rows, levels, tilt, seed), tile_side)
}

test "a river may leave a tile and come back to it many times" {
  heights: List<Int> = [
    20, 19, 18, 17,
    90, 90, 90, 16,
    12, 13, 14, 15,
    11, 90, 90, 90,
    10, 9, 8, 7,
  ]

  expect_agreement(Model { columns: 4, rows: 5, heights }, each(1..6))
}
