import random
import system { FakeDisk }
import ./culverts { Effect }
import ./drawing { Shallow, SteepTilt, UpTo9, random_cell, random_set }
import ./failures { Damaged }
import ./fixtures { apply_steps }
import ./model { Model }
import ./page
import ./page_file

with Fs, Disk, FileInfo, FileControl = FakeDisk.new()

const names: List<Text> = ["a", "b", "c", "d", "e", "f"]

// `places` has the cell of each name's culvert, if it has one.
fn readings(terrain: Model, places: [Cell?]) -> List<Culvert?> {
  areas = terrain.areas()
  places.map(place => place.map(cell => Culvert {
    cell,
    area: areas[cell.row * terrain.columns + cell.column],
  }))
}

fn effects_between(before: [Culvert?], after: [Culvert?]) -> List<Effect> {
  List
    .filled_by(names.size, i => Effect { name: names[i], before: before[i], after: after[i] })
    .filter(effect => effect.before != effect.after)
}

test "each edit lists just the culverts that a fresh count finds changed" (
  columns: UpTo9,
  rows: UpTo9,
  tile_side: UpTo9,
  tilt: SteepTilt,
  seed: u64,
) {
  var terrain = model.rough(columns, rows, 5, tilt, seed), rng = random.new(seed)
  var places = List<Cell?>()
  places.grow_to(names.size, none)
  fixtures.create_store("s", terrain, tile_side)
  for _ in 0..8 {
    (before, heights_before) = (readings(terrain, places), copy terrain.heights)
    var text = ""
    for _ in 0..rng.below(8) {
      which = rng.below(names.size)
      match rng.below(6) {
        0 | 1 => {
          cell = random_cell(terrain, edit rng)
          text += "culvert {names[which]} {cell}\n"
          places[which] = cell
        }
        2 => if places[which].take() is not none { text += "remove {names[which]}\n" }
        else => text += random_set(edit terrain, edit rng)
      }
    }

    after = readings(terrain, places)
    expected = effects_between(before, after)
    match apply_steps("s", text) {
      :unchanged(_) => expect expected.is_empty() and terrain.heights == heights_before
      :committed(contents, _) => expect contents.last.effects == expected
    }

    fixtures.expect_agreement("s", terrain)
    expect names.map(name => store.open("s").catalog.culverts.get(name)) == after
  }
}

// Takes about half the pages back to one of `versions` of the file, and returns the tiles that
// differ as a result.
fn revert_pages(layout: Layout, versions: [List<u8>], edit rng: random.Rng) -> List<TileId> {
  var file = io.read("s/tiles"), stale = List<TileId>()
  for id in 0..layout.tile_count() {
    start = page_file.start_of(layout, id)
    end = start + page.size(layout, id)
    older = versions[rng.below(versions.size)][start..end]
    if rng.below(2) == 0 or older == file[start..end] { continue }
    file = concat([file[..start], older, file[end..]])
    stale.push(id)
  }

  io.save("s/tiles", file)
  stale
}

test "whichever pages go stale, each answer is right or is reported as damage" (
  columns: UpTo9,
  rows: UpTo9,
  tile_side: UpTo9,
  tilt: SteepTilt,
  seed: u64,
) {
  var terrain = model.rough(columns, rows, 5, tilt, seed), rng = random.new(seed)
  var versions = List<List<u8>>()
  fixtures.create_store("s", terrain, tile_side)
  for _ in 0..3 {
    versions.push(io.read("s/tiles"))
    _ = apply_steps("s", random_set(edit terrain, edit rng))
  }

  layout = Layout { columns, rows, tile_side }
  stale = revert_pages(layout, versions, edit rng)
  expect_right_unless_stale(terrain, stale)

  // An edit goes ahead only if it needs none of those pages.
  (files_before, terrain_before) = (copy Fs.files, copy terrain)
  _ = apply_steps("s", random_set(edit terrain, edit rng)) catch Damaged(_) {
    expect not stale.is_empty() and Fs.files == files_before
    terrain = terrain_before
  }

  expect_right_unless_stale(terrain, stale)
}

fn expect_right_unless_stale(terrain: Model, stale: [TileId]) {
  (opened, areas, codes) = (store.open("s"), terrain.areas(), terrain.codes())
  for at, height in terrain.heights {
    cell = Cell { column: at % terrain.columns, row: at / terrain.columns }
    if stale.has(opened.catalog.layout.tile_of(cell)) {
      expect opened.ground(cell) fails Damaged { .. }
    } else {
      ground = opened.ground(cell)
      expect ground.height == height
        and ground.direction.code == codes[at]
        and ground.area == areas[at]
    }
  }
}

test "ditches, banks and heights build on each other, and can be sent again" (
  columns: UpTo9,
  rows: UpTo9,
  tile_side: UpTo9,
  tilt: SteepTilt,
  seed: u64,
) {
  var terrain = model.rough(columns, rows, 5, tilt, seed), rng = random.new(seed), text = ""
  fixtures.create_store("s", terrain, tile_side)
  for _ in 0..6 {
    route = List.filled_by(2, _ => Point {
      cell: random_cell(terrain, edit rng),
      height: rng.below(41) - 20,
    })

    if rng.below(3) == 0 or route[0].cell == route[1].cell {
      text += random_set(edit terrain, edit rng)
      continue
    }

    is_ditch = rng.below(2) == 0
    text += if is_ditch { "ditch" } else { "bank" }
    text += route.map(point => " {point.cell} {point.height}e-3").join("") + "\n"
    for point in earthwork.course(route[0], route[1]) {
      edit height = terrain.heights[point.cell.row * columns + point.cell.column]
      if is_ditch == (point.height < height) { height = point.height }
    }
  }

  _ = apply_steps("s", text)
  fixtures.expect_agreement("s", terrain)
  expect apply_steps("s", text) is :unchanged(_)
}

test "a fill leaves the model's surface and totals, whatever the tiles and the culverts" (
  columns: UpTo9,
  rows: UpTo9,
  tile_side: UpTo9,
  levels: UpTo9,
  max_depth: Shallow,
  seed: u64,
) {
  var rng = random.new(seed), text = ""
  terrain = model.rough(columns, rows, levels, 0, rng.next())
  places: List<Cell?> = names.map(_ => random_cell(terrain, edit rng))
  for at, place in places {
    if place is some(cell) { text += "culvert {names[at]} {cell}\n" }
  }

  fixtures.create_store("s", terrain, tile_side)
  _ = apply_steps("s", text)
  filled = terrain.filled(max_depth)
  match apply("s", :fill(max_depth)) {
    :unchanged(_) => expect filled == terrain
    :committed(contents, _) => {
      expect filled != terrain
      expect contents.last == Summary {
        reshaped: count_differences(terrain.heights, filled.heights),
        diverted: count_differences(terrain.codes(), filled.codes()),
        effects: effects_between(readings(terrain, places), readings(filled, places)),
      }
    }
  }

  fixtures.expect_agreement("s", filled)
  expect apply("s", :fill(max_depth)) is :unchanged(_)
}

fn count_differences(before: [Int], after: [Int]) -> Size {
  List.filled_by(before.size, at => before[at] != after[at]).count(differs => differs)
}
