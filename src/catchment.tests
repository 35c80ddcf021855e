import random
import system { FakeDisk }
import ./editing
import ./fixtures
import ./model
import ./script

with Fs, Disk, FileInfo, FileControl = FakeDisk.new()

type UpTo9 = Int where 1 <= it <= 9
type Tilt = Int where -3 <= it <= 3

test "the totals are the model's as culverts are added and the ground changes, whatever the tiles" (
  columns: UpTo9,
  rows: UpTo9,
  tile_side: UpTo9,
  levels: UpTo9,
  tilt: Tilt,
  seed: u64,
) {
  var terrain = model.rough(columns, rows, levels, tilt, seed), rng = random.new(seed)
  var places = List<Int>()
  fixtures.create_store("s", terrain, tile_side)
  for number in 0..12 {
    through_culverts = terrain.land_through(places)
    expect measure(store.open("s"))
      == Totals { through_culverts, elsewhere: columns * rows - through_culverts }

    (place, reshaped) = (rng.below(columns * rows), rng.below(columns * rows))
    places.push(place)
    terrain.heights[reshaped] += rng.below(13) - 6
    steps = "culvert c{number} {place % columns},{place / columns}\n"
      + "set {reshaped % columns},{reshaped / columns} {terrain.heights[reshaped]}e-3\n"
    _ = editing.apply("s", :steps(script.parse(steps)))
  }
}
