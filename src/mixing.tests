// Mixes up the files of stores and their copies. What's right comes from each store's own model,
// and not from the way that the engine matches its files.
import io
import random
import system { FakeDisk }
import ./audit
import ./drawing { UpTo5, random_cell, random_set }
import ./failures { Damaged }
import ./fixtures { apply_steps }
import ./model { Model }
import ./redo
import ./store

with Fs, Disk, FileInfo, FileControl = FakeDisk.new()

// A copy of a store's folder, and the ground that it stands for.
data Version { terrain: Model, tiles: List<u8>, catalog: List<u8>, log: List<u8>? }

fn Version.of_folder(take terrain: Model) -> Version {
  log = Fs.files.get("s/log")
  Version { terrain, tiles: io.read("s/tiles"), catalog: io.read("s/catalog"), log }
}

fn Version.restore(self) {
  io.save("s/tiles", @tiles)
  io.save("s/catalog", @catalog)
  if @log is some(log) { io.save("s/log", log) } else { io.remove("s/log") }
}

fn surveyed(terrain: Model, tile_side: Int) -> Version {
  io.remove_tree("s")
  fixtures.create_store("s", terrain, tile_side)
  Version.of_folder(terrain)
}

// Returns a step that's sure to change the store, and keeps the model up to date.
fn random_step(edit terrain: Model, edit rng: random.Rng) -> Text {
  if rng.below(3) > 0 { return random_set(edit terrain, edit rng, least: 1) }
  "culvert c{rng.below(1 << 40)} {random_cell(terrain, edit rng)}"
}

fn Version.edited(self, edit rng: random.Rng) -> Version {
  @restore()
  var terrain = @terrain
  expect apply_steps("s", random_step(edit terrain, edit rng)) is :committed(_, _)
  Version.of_folder(terrain)
}

// Returns three surveys, one of them of another shape, and copies that part ways at any edit.
fn family(columns: Int, rows: Int, tile_side: Int, edit rng: random.Rng) -> List<Version> {
  var versions = [(columns, rows), (columns, rows), (rows, columns)].map(
    ((across, down)) => surveyed(model.rough(across, down, 2, 0, rng.next()), tile_side)
  )
  for _ in 0..5 {
    versions.push(versions[rng.below(versions.size)].edited(edit rng))
  }

  versions
}

fn expect_refused() {
  expect store.open("s") fails Damaged { .. }
  expect_edit_refused()
}

fn expect_edit_refused() {
  before = copy Fs.files
  expect apply_steps("s", "culvert new 0,0") fails Damaged { .. }
  expect Fs.files == before
}

test "a catalog is taken with its own tiles, and never with other ground" (
  columns: UpTo5,
  rows: UpTo5,
  tile_side: UpTo5,
  seed: u64,
) {
  var rng = random.new(seed)
  versions = family(columns, rows, tile_side, edit rng)
  for ours in versions {
    ours.restore()
    fixtures.expect_agreement("s", ours.terrain)
    for theirs in versions.filter(other => other.terrain != ours.terrain) {
      io.save("s/catalog", theirs.catalog)
      expect_refused()
    }
  }
}

// Returns what a power cut leaves at each point of one edit, up to its end.
fn Version.interrupted(self, edit rng: random.Rng) -> List<Version> {
  var terrain = @terrain, states = List<Version>(), cut_point = 0
  step = random_step(edit terrain, edit rng)
  Disk.garbles_torn_writes = true
  loop {
    @restore()
    edits_before = store.open("s").catalog.edits
    Disk.power_loss_after = cut_point
    is_finished = (apply_steps("s", step) is :committed(_, none)) catch _ { false }
    Disk.restart(rng.below(1000))
    is_committed = store.open("s").catalog.edits > edits_before
    var state = Version.of_folder(if is_committed { terrain } else { @terrain })
    states.push_unique(state)
    if is_finished { return states }

    // The disk seldom tears the stamp by chance.
    if state.log is not none {
      state.tiles[0] ^= 1
      states.push_unique(state)
    }

    cut_point += 1
  }
}

// A store that opens has to have all the ground that its catalog speaks of, and keep it.
fn expect_whole_or_refused() {
  _ = store.open("s") catch Damaged(_) { return expect_refused() }
  _ = audit.check(store.open("s"))
  _ = store.open_to_edit("s")
  _ = audit.check(store.open("s"))
}

test "wherever two copies' edits are cut off, each is good, and no mix passes for other ground" (
  columns: UpTo5,
  rows: UpTo5,
  tile_side: UpTo5,
  seed: u64,
) {
  var rng = random.new(seed)
  base = surveyed(model.rough(columns, rows, 2, 0, seed), tile_side).edited(edit rng)
  (our_states, their_states) = (base.interrupted(edit rng), base.interrupted(edit rng))
  for ours in our_states {
    ours.restore()
    fixtures.expect_agreement("s", ours.terrain)

    // Copies that drew the very same edit haven't parted ways. A mix of theirs has the true
    // catalog, and at worst a stale page, which editing.tests tries.
    if our_states.last() == their_states.last() { continue }
    for theirs in their_states {
      for mix in [
        Version { ..ours, tiles: theirs.tiles },
        Version { ..ours, catalog: theirs.catalog },
        Version { ..ours, log: theirs.log },
      ] {
        mix.restore()
        expect_whole_or_refused()
      }
    }
  }
}

fn Version.as_pre_fingerprint(self) -> Version {
  (tiles, catalog) = fixtures.as_pre_fingerprint(@tiles, @catalog)
  Version { ..self, tiles, catalog }
}

// The earliest logs had neither a fingerprint nor the previous catalog.
fn as_earliest_log(log: [u8]) -> List<u8> {
  var record = redo.decode(log) else panic("the log is damaged")
  (record.catalog.fingerprint, record.previous) = (none, none)
  redo.encode(record)
}

test "a pre-fingerprint store opens, but isn't edited as a mix, or mixed with a current one" (
  columns: UpTo5,
  rows: UpTo5,
  tile_side: UpTo5,
  seed: u64,
) {
  var rng = random.new(seed)
  versions = family(columns, rows, tile_side, edit rng)
  for ours in versions {
    earlier = ours.as_pre_fingerprint()
    earlier.restore()
    fixtures.expect_agreement("s", ours.terrain)
    for theirs in versions.filter(other => other.terrain != ours.terrain) {
      Version { ..earlier, catalog: theirs.catalog }.restore()
      expect_refused()
      Version { ..earlier, tiles: theirs.tiles }.restore()
      expect_refused()

      // Two shapes can have the same bytes, and then this is just their whole store.
      if theirs.as_pre_fingerprint().tiles == earlier.tiles { continue }
      Version { ..earlier, catalog: theirs.as_pre_fingerprint().catalog }.restore()
      expect_edit_refused()
    }
  }
}

test "once a pre-fingerprint store's next edit is committed, no earlier file passes for its own" (
  columns: UpTo5,
  rows: UpTo5,
  tile_side: UpTo5,
  seed: u64,
) {
  var rng = random.new(seed)
  versions = family(columns, rows, tile_side, edit rng)
  base = versions[rng.below(versions.size)].as_pre_fingerprint()
  for ours in base.interrupted(edit rng).filter(state => state != base) {
    ours.restore()
    fixtures.expect_agreement("s", ours.terrain)
    for theirs in versions {
      Version { ..ours, tiles: theirs.as_pre_fingerprint().tiles }.restore()
      expect_whole_or_refused()
      if ours.log is some(log) {
        Version { ..theirs, log: as_earliest_log(log) }.restore()
        expect_refused()
      }
    }
  }
}
