import system { FakeDisk }
import ./failures { Damaged }
import ./fixtures { empty_catalog }
import ./layout { Layout }
import ./new_store

with Fs, Disk, FileInfo, FileControl = FakeDisk.new()

// A page this large takes several disk blocks, so a power cut can tear it.
const three_tiles = Layout { columns: 90, rows: 30, tile_side: 30 }

const cut_points = 20

fn filled_tile(id: TileId, area: Int) -> Tile {
  Tile {
    extent: three_tiles.extent_of(id),
    cells: List.filled(900, Ground { height: 0, direction: :sink, area }),
  }
}

fn create_store() {
  new_store.create("s", empty_catalog(three_tiles), (edit pages) => {
    for id in 0..3 { pages.write(id, filled_tile(id, 100)) }
  })
}

// Moves 7 from each total of the first tile to the last, which would show if it were done twice.
fn divert() -> io.Error? {
  editor = open_to_edit("s")
  var tiles = Map<TileId, Tile>()
  for (id, amount) in [(0, -7), (2, 7)] {
    tiles[id] = filled_tile(id, editor.store.tile(id).cells[0].area + amount)
  }

  next = Catalog { ..editor.store.catalog, edits: editor.store.catalog.edits + 1 }
  editor.commit(next, tiles)
}

// Returns how many edits the store has, and expects its tiles to show just that many.
fn edits_applied() -> Int {
  store = open("s")
  edits = store.catalog.edits
  for id, area in [100 - 7 * edits, 100, 100 + 7 * edits] {
    expect store.tile(id) == filled_tile(id, area)
  }

  edits
}

// Leaves a store whose first edit is committed, but is only in the log.
fn divert_without_checkpoint() {
  create_store()
  next = Catalog { ..open("s").catalog, edits: 1 }
  tiles = Map.of([(0, 93), (2, 107)], ((id, area)) => (TileId(id), filled_tile(id, area)))
  io.save("s/log", redo.encode(redo.Record(open("s").catalog, next, tiles)))
}

test "a committed edit survives a power cut, and leaves no log" {
  create_store()
  expect divert() is none
  Disk.restart(each(0..4))
  expect edits_applied() == 1 and io.list_names("s") == ["catalog", "tiles"]
}

test "power cuts in an edit and again in its recovery never apply it twice or in part" {
  create_store()
  Disk.garbles_torn_writes = true
  Disk.power_loss_after = each(0..cut_points)
  is_acknowledged = {
    _ = divert()
    true
  } catch _ {
    false
  }

  Disk.restart(each(0..3))
  edits = edits_applied()
  expect edits == 1 or (edits == 0 and not is_acknowledged)

  Disk.power_loss_after = each(0..cut_points)
  _ = open_to_edit("s") catch _ {}
  Disk.restart(Disk.changes_tried)
  expect edits_applied() == edits

  expect divert() is none
  expect edits_applied() == edits + 1
}

test "a reader finds a logged edit without writing" {
  divert_without_checkpoint()
  before = copy Fs.files
  expect edits_applied() == 1 and Fs.files == before
}

test "a log that comes back after its checkpoint changes nothing" {
  divert_without_checkpoint()
  log = io.read("s/log")
  for _ in 0..3 {
    _ = open_to_edit("s")
    expect edits_applied() == 1 and not io.exists("s/log")
    io.save("s/log", log)
  }
}

test "an earlier edit's log and a damaged one are refused, and kept" {
  divert_without_checkpoint()
  log = io.read("s/log")
  expect divert() is none
  io.save("s/log", log)
  expect open_to_edit("s") fails Damaged { reason: "the log is out of step with the catalog" }
  io.save("s/log", log[..log.size - 1])
  expect open_to_edit("s") fails Damaged { reason: "the log fails its checksum" }
  expect open("s") fails Damaged { reason: "the log fails its checksum" }
  expect io.exists("s/log")
}

test "the power cuts that are tried reach past the end of an edit" {
  create_store()
  before = Disk.changes_tried
  expect divert() is none
  expect Disk.changes_tried - before < cut_points
}

test "a file that's restored by itself from a backup is refused" {
  create_store()
  name = each(tiles_name, catalog_name)
  backup = io.read("s/{name}")
  expect divert() is none
  io.save("s/{name}", backup)
  expect open("s") fails Damaged { reason: "the tiles are out of step with the catalog" }
  expect open_to_edit("s") fails Damaged { reason: "the tiles are out of step with the catalog" }
}

test "a log isn't replayed onto tiles that missed the edit before it" {
  create_store()
  backup = io.read("s/tiles")
  expect divert() is none
  next = Catalog { ..open("s").catalog, edits: 2 }
  io.save("s/log", redo.encode(redo.Record(open("s").catalog, next, Map())))
  io.save("s/tiles", backup)
  expect open_to_edit("s") fails Damaged { reason: "the tiles are out of step with the catalog" }
}

test "recovery mends a stale page that's in the log, and no other" {
  create_store()
  backup = io.read("s/tiles")
  expect divert() is none
  next = Catalog { ..open("s").catalog, edits: 2 }
  tiles = Map.of_pairs([(TileId(0), filled_tile(0, 86))])
  io.save("s/log", redo.encode(redo.Record(open("s").catalog, next, tiles)))
  stamp = io.read("s/tiles")[..page_file.stamp_size]
  io.save("s/tiles", concat([stamp, backup[stamp.size..]]))

  for is_recovered in [false, true] {
    if is_recovered { _ = open_to_edit("s") }
    expect open("s").tile(0) == filled_tile(0, 86)
    expect open("s").tile(2) fails Damaged { reason: "tile 2 isn't the copy that was last written" }
  }
}

test "a page from an edit whose log was lost is refused, even if the stamp was lost too" {
  create_store()
  (older_catalog, stamp) = (io.read("s/catalog"), io.read("s/tiles")[..page_file.stamp_size])
  expect divert() is none
  io.save("s/catalog", older_catalog)
  io.save("s/tiles", concat([stamp, io.read("s/tiles")[stamp.size..]]))
  expect open("s").tile(0) fails Damaged { reason: "tile 0 isn't the copy that was last written" }
}

test "a write that's lost while a store is created is noticed when the page is read back" {
  expect new_store.create("s", empty_catalog(three_tiles), (edit pages) => {
    pages.write(0, filled_tile(0, 1))
    older = pages.file.read(0)
    pages.write(0, filled_tile(0, 2))
    pages.file.write(0, older)
    _ = pages.read(0)
  }) fails Damaged { reason: "tile 0 isn't the copy that was last written" }
}

test "a torn stamp doesn't let a log be replayed onto another copy's tiles" {
  create_store()
  next = Catalog { ..open("s").catalog, edits: 1 }
  expect open_to_edit("s").commit(next, Map.of_pairs([(TileId(1), filled_tile(1, 50))])) is none
  var theirs = io.read("s/tiles")
  theirs[0] ^= 1
  io.remove_tree("s")
  divert_without_checkpoint()
  io.save("s/tiles", theirs)
  expect open("s") fails Damaged { reason: "the tiles are out of step with the catalog" }
  expect open_to_edit("s") fails Damaged { reason: "the tiles are out of step with the catalog" }
}

test "tiles that a power cut left half edited don't pass for those from before the edit" {
  create_store()
  (older_tiles, older_catalog) = (io.read("s/tiles"), io.read("s/catalog"))
  Disk.power_loss_after = each(0..cut_points)
  _ = divert() catch _ {}
  Disk.restart(each(0..6))

  io.make_folders("copy")
  io.save("copy/catalog", older_catalog)
  io.save("copy/tiles", io.read("s/tiles"))
  if io.read("copy/tiles") != older_tiles { expect open("copy") fails Damaged { .. } }
}
