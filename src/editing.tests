import random
import system { FakeDisk }
import ./culverts { Effect }
import ./fixtures
import ./model { Model }

with Fs, Disk, FileInfo, FileControl = FakeDisk.new()

type UpTo9 = Int where 1 <= it <= 9
type Tilt = Int where -3 <= it <= 3

const names: List<Text> = ["a", "b", "c", "d", "e", "f"]

// `places` has the cell of each name's culvert, if it has one.
fn readings(terrain: Model, places: [Cell?]) -> List<Culvert?> {
  areas = terrain.areas()
  places.map(place => place.map(cell => Culvert {
    cell,
    area: areas[cell.row * terrain.columns + cell.column],
  }))
}

test "each edit lists just the culverts that a fresh count finds changed" (
  columns: UpTo9,
  rows: UpTo9,
  tile_side: UpTo9,
  tilt: Tilt,
  seed: u64,
) {
  var terrain = model.rough(columns, rows, 5, tilt, seed), rng = random.new(seed)
  var places = List<Cell?>()
  places.grow_to(names.size, none)
  fixtures.create_store("s", terrain, tile_side)
  for _ in 0..8 {
    (before, heights_before) = (readings(terrain, places), copy terrain.heights)
    var text = ""
    for _ in 0..rng.below(8) {
      (cell, which) =
        (Cell { column: rng.below(columns), row: rng.below(rows) }, rng.below(names.size))
      match rng.below(6) {
        0 | 1 => {
          text += "culvert {names[which]} {cell}\n"
          places[which] = cell
        }
        2 => if places[which].take() is not none { text += "remove {names[which]}\n" }
        else => {
          edit height = terrain.heights[cell.row * columns + cell.column]
          height += rng.below(13) - 6
          text += "set {cell} {height}e-3\n"
        }
      }
    }

    after = readings(terrain, places)
    expected = List
      .filled_by(names.size, i => Effect { name: names[i], before: before[i], after: after[i] })
      .filter(effect => effect.before != effect.after)
    match apply("s", script.parse(text)) {
      :unchanged(_) => expect expected.is_empty() and terrain.heights == heights_before
      :committed(contents, _) => expect contents.last.effects == expected
    }

    fixtures.expect_agreement("s", terrain)
    expect names.map(name => store.open("s").catalog.culverts.get(name)) == after
  }
}
