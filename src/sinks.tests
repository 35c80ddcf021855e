import system { FakeDisk }
import ./drawing { GentleTilt, UpTo9 }
import ./fixtures
import ./model

with Fs, Disk, FileInfo, FileControl = FakeDisk.new()

type MinArea = Int where -1 <= it <= 6

test "the list has the model's sinks, in order, whatever the tiles" (
  columns: UpTo9,
  rows: UpTo9,
  tile_side: UpTo9,
  levels: UpTo9,
  tilt: GentleTilt,
  min_area: MinArea,
  seed: u64,
) {
  terrain = model.rough(columns, rows, levels, tilt, seed)
  fixtures.create_store("s", terrain, tile_side)
  var expected = List<Sink>()
  for at, area in terrain.areas() {
    if terrain.codes()[at] == 0 and area >= min_area {
      expected.push(Sink {
        cell: Cell { column: at % columns, row: at / columns },
        height: terrain.heights[at],
        depth: terrain.depth(at).map(depth => Depth(depth)),
        area,
      })
    }
  }

  expect list(store.open("s"), min_area)
    == expected.sorted_by(sink => (-sink.area, sink.cell.row, sink.cell.column))
}
