import random
import system { FakeDisk }
import ./drawing { SteepTilt, UpTo9, random_cell, random_set }
import ./fixtures { apply_steps }
import ./model

with Fs, Disk, FileInfo, FileControl = FakeDisk.new()

test "the totals are the model's as culverts are added and the ground changes, whatever the tiles" (
  columns: UpTo9,
  rows: UpTo9,
  tile_side: UpTo9,
  levels: UpTo9,
  tilt: SteepTilt,
  seed: u64,
) {
  var terrain = model.rough(columns, rows, levels, tilt, seed), rng = random.new(seed)
  var places = List<Int>()
  fixtures.create_store("s", terrain, tile_side)
  for number in 0..12 {
    through_culverts = terrain.land_through(places)
    expect measure(store.open("s"))
      == Totals { through_culverts, elsewhere: columns * rows - through_culverts }

    cell = random_cell(terrain, edit rng)
    places.push(cell.row * columns + cell.column)
    steps = "culvert c{number} {cell}\n" + random_set(edit terrain, edit rng)
    _ = apply_steps("s", steps)
  }
}
