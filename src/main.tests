// These tests run the real main on a simulated machine.
import codec
import server/scenarios {
  check_all_or_nothing, read_file_bytes, remove_file, run_command, write_file,
}
import ./catalog
import ./checksum
import ./fixtures
import ./page
import ./page_file { stamp_size }
import ./tile { Tile }
import ./end_to_end/harness {
  change_catalog, copy_file, copy_store, damaged, expect_every_command_refuses, failure, files_of,
  leave_in_log, output_of, saved, whole_state, with_tool,
}
import ./end_to_end/samples {
  breach, river, river_page_size, three_culverts, valleys, with_site, with_store,
}

test "a wrong command line and a missing file have their own exit codes" with scenarios {
  with_tool(() => {
    expect run_command("create s valleys.asc --tile 0").exit_code == 2
    expect run_command("create s nowhere.asc") == failure(4, "nowhere.asc: no such file or folder")
  })
}

fn flip_bit(name: Str, at: Int) {
  var contents = saved(name)
  contents[at] ^= 1
  write_file("s/{name}", contents)
}

test "damaged files are reported, and good tiles can still be read" with scenarios {
  with_store(() => {
    expect output_of("check s") == "ok: 20 cells (0.2000 ha) in 2 sinks\n"
    write_file("s/tiles", saved("tiles")[..saved("tiles").size - 1])
    expect run_command("check s") == damaged("tile 5 is cut short")
    flip_bit("tiles", stamp_size + 5)
    expect run_command("cell s 0,0") == damaged("tile 0 fails its checksum")
    expect output_of("cell s 1,3").contains("12 cells")
    flip_bit("tiles", 0)
    expect run_command("cell s 1,3") == damaged("the tiles' stamp fails its checksum")
    flip_bit("catalog", 9)
    expect run_command("cell s 1,3") == damaged("the catalog fails its checksum")
    remove_file("s/catalog")
    expect run_command("cell s 1,3") == damaged("the catalog is missing")
  })
}

// Changes the first tile as a bug might, and gives it a good checksum, which the catalog lists.
fn forge(change: fn(edit Tile)) {
  layout = Layout { columns: 5, rows: 4, tile_side: 2 }
  pages = saved("tiles")
  end = stamp_size + page.size(layout, 0)
  var tile = page.decode(layout, 0, pages[stamp_size..end]) else panic("the page is damaged")
  change(edit tile)
  forged = page.encode(0, tile)
  write_file("s/tiles", concat([pages[..stamp_size], forged, pages[end..]]))
  change_catalog((edit contents) => contents.page_checksums[0] = checksum.stored_in(forged))
}

test "check finds a wrong total or direction behind a good checksum" with scenarios {
  with_store(() => {
    forge((edit tile) => tile.cells[3].area += 1)
    expect run_command("check s") == damaged("cell 1,1 has a total of 5, but 4 reach it")
    forge((edit tile) => tile.cells[0].direction = :south)
    expect run_command("check s") == damaged("cell 0,0 has the wrong direction")
  })
}

fn place_culverts_with_wrong_totals() {
  _ = output_of("apply s", input: three_culverts)
  change_catalog((edit contents) => for _, edit culvert in contents.culverts { culvert.area = 12 })
}

test "check finds a culvert whose total is out of date" with scenarios {
  with_store(() => {
    place_culverts_with_wrong_totals()
    expect run_command("check s") == damaged("culvert east doesn't have its cell's total")
  })
}

test "the help says what export can print" with scenarios {
  with_tool(() => {
    expect output_of("--help").contains("heights, directions or areas")
  })
}

test "a log that was left behind isn't replayed over a copy that has other edits" with scenarios {
  with_store(() => {
    _ = output_of("create copy valleys.asc --tile 2")
    for name in ["s", "copy"] { _ = output_of("apply {name}", input: three_culverts) }
    _ = output_of("apply copy", input: breach)
    leave_in_log("set 0,0 30")
    copy_store(from: "copy", to: "s")

    refusal = damaged("the log is out of step with the catalog")
    expect run_command("culverts s") == refusal
    expect run_command("apply s", input: "remove east") == refusal
    remove_file("s/log")
    expect output_of("culverts s") == output_of("culverts copy")
    expect output_of("export s heights") == output_of("export copy heights")
  })
}

// Each of these changes the store, and no two leave it the same.
fn edits_in_round(round: Int) -> List<Text> {
  ["culvert c {round},0", "set 0,0 {30 + round}", "set 4,3 {30 + round}"]
}

test "a log is taken only by the version that its edit began with, or ends with" with scenarios {
  with_store(() => {
    (ours, theirs) = ([each(0..3), each(0..3)], [each(0..3), each(0..3), 0])
    _ = output_of("apply s", input: edits_in_round(0)[ours[0]])
    leave_in_log(edits_in_round(1)[ours[1]])
    _ = output_of("create copy valleys.asc --tile 2")
    for round, choice in theirs {
      _ = output_of("apply copy", input: edits_in_round(round)[choice])
      write_file("copy/log", saved("log"))
      if round < ours.size and theirs[..round + 1] == ours[..round + 1] {
        expect output_of("last copy") == output_of("last s")
        expect output_of("export copy heights") == output_of("export s heights")
      } else {
        expect run_command("last copy") == damaged("the log is out of step with the catalog")
        expect run_command("apply copy") == damaged("the log is out of step with the catalog")
      }

      remove_file("copy/log")
    }
  })
}

fn last_page() -> List<u8> { copy saved("tiles").last_items(river_page_size) }

fn replace_last_page(with_page: [u8]) {
  pages = saved("tiles")
  write_file("s/tiles", concat([pages[..pages.size - river_page_size], with_page]))
}

// Cuts the river and joins it up again, and then puts back its last page as the cut left it.
fn revert_last_page() {
  _ = output_of("apply s", input: "set 1,0 0")
  older = last_page()
  _ = output_of("apply s", input: "set 1,0 5")
  expect output_of("cell s 5,0").contains("drains 6 cells")
  replace_last_page(older)
}

const stale = "tile 2 isn't the copy that was last written"

test "a page that goes back to an older copy is reported, and no edit builds on it" with scenarios {
  with_tool(() => {
    _ = output_of("create s --tile 2", input: river)
    revert_last_page()
    before = (saved("tiles"), saved("catalog"))
    expect run_command("cell s 5,0") == damaged(stale)
    expect run_command("check s") == damaged(stale)
    expect run_command("sinks s") == damaged(stale)
    expect run_command("fill s 1") == damaged(stale)
    expect run_command("export s areas").exit_code == 3
    expect run_command("apply s", input: "set 3,0 0") == damaged(stale)
    expect run_command("apply s", input: "culvert mouth 5,0") == damaged(stale)
    expect (saved("tiles"), saved("catalog")) == before
    expect output_of("cell s 3,0").contains("drains 4 cells")
  })
}

test "a page that no edit has touched can't be swapped for another store's" with scenarios {
  with_tool(() => {
    _ = output_of("create s --tile 2", input: river)
    _ = output_of("create other --tile 2", input: river.replace("6 5 4", "6 0 4"))
    replace_last_page((read_file_bytes("other/tiles") else []).last_items(river_page_size))
    expect run_command("cell s 5,0") == damaged(stale)
  })
}

fn from_hex(digits: Str) -> List<u8> { codec.from_hex(digits) else panic("that isn't hex") }

// The river, cut and joined up again by the program as it was before catalogs listed checksums.
fn write_older_store() {
  tiles = "0200000000000000a814636070170000010100000000000000881300000102000000000000000af0"
    + "d2c8a00f0000010300000000000000b80b0000010400000000000000206b1b3fd007000001050000"
    + "0000000000e803000000060000000000000013c70b5c"
  contents = "85333dbd4a3eb6f8bb15e702838badf8b27bfe82a36b949100e2000000000000000082a36b949100"
    + "e20000000000000000e2000000000000f03f833d848f90af9902060183d469f6b26dcb010260606f"
    + "d71e02"
  write_file("s/tiles", from_hex(tiles))
  write_file("s/catalog", from_hex(contents))
}

test "an older store can be read, and its next edit lists its pages' checksums" with scenarios {
  with_tool(() => {
    write_older_store()
    expect output_of("check s") == "ok: 6 cells (0.0006 ha) in 1 sink\n"
    expect output_of("apply s", input: "culvert head 0,0").starts_with("edit 3:")
    replace_last_page(from_hex(cut_river_page))
    expect run_command("cell s 5,0") == damaged(stale)
  })
}

const cut_river_page = "d0070000010200000000000000e8030000000300000000000000da491d17"

test "an older store whose page is already out of date can't be edited" with scenarios {
  with_tool(() => {
    write_older_store()
    replace_last_page(from_hex(cut_river_page))
    expect run_command(each("apply s", "fill s 1"), input: "set 3,0 0")
      == damaged("cell 4,0 has a total of 2, but 5 reach it")
  })
}

test "whatever fails, an older store's first edit happens once or not at all" with scenarios {
  with_tool(() => {
    write_older_store()
    check_all_or_nothing("apply s", input: "set 3,0 0", reads: whole_state)
  })
}

// The older store's third edit, as that program logged it.
const log_without_previous =
  "822f3eeef86401581ea00f0000010300000000000000000000000005000000000000006a1315c102"
    + "581ed0070000100100000000000000e8030000000100000000000000629d6d1d866f01333dbd4a3e"
    + "b6f8bb15e7ea030af0d2c86a1315c1629d6d1d03838badf8b27bfe82a36b949100e2000000000000"
    + "000082a36b949100e20000000000000000e2000000000000f03f833d848f90af9902060183d469f6"
    + "b26dcb01026060fce1de07"

test "a log from before logs had the previous catalog is still replayed" with scenarios {
  with_tool(() => {
    write_older_store()
    write_file("s/log", from_hex(log_without_previous))
    expect output_of("cell s 5,0").contains("drains 1 cell")
    expect output_of("apply s", input: "set 3,0 0").ends_with("stays at edit 3\n")
    expect output_of("check s").starts_with("ok") and read_file_bytes("s/log") is none
  })
}

// Makes the store "a", copies it to "b", and tries another design in each.
fn try_two_designs() {
  _ = output_of("create a valleys.asc")
  _ = output_of("apply a", input: "culvert west 1,3\nculvert east 3,3\n")
  copy_store(from: "a", to: "b")
  _ = output_of("apply a", input: "ditch 3,2 11 2,2 10.5")
  _ = output_of("apply b", input: "set 0,0 30")
}

const mixed = "the tiles are out of step with the catalog"

test "a file from a copy that has other edits is reported by every command" with scenarios {
  with_tool(() => {
    try_two_designs()
    name = each("catalog", "tiles")
    copy_file(name, from: "b", to: "backup")
    copy_file(name, from: "a", to: "b")
    expect_every_command_refuses("b", mixed)

    copy_file(name, from: "backup", to: "b")
    expect output_of("culverts b") == """
      east at 3,3 drains 8 cells (0.0800 ha)
      west at 1,3 drains 12 cells (0.1200 ha)

      """
  })
}

test "another survey's catalog is reported, though neither store was ever edited" with scenarios {
  with_store(() => {
    grid = each(
      valleys.replace("19 16 19", "19 18 19"),
      valleys.replace("cellsize 10", "cellsize 30"),
      valleys.replace("xllcorner 100", "xllcorner 900"),
      river,
    )

    _ = output_of("create other --tile 2", input: grid)
    copy_file("catalog", from: "other", to: "s")
    expect_every_command_refuses("s", mixed)
  })
}

fn remove_fingerprint(folder: Str) {
  [some(tiles), some(contents), _] = files_of(folder) else panic("{folder} holds no store")
  older = fixtures.without_fingerprint(tiles, contents)
  write_file("{folder}/tiles", older.0)
  write_file("{folder}/catalog", older.1)
}

test "an older store's first edit doesn't vouch for another copy's catalog" with scenarios {
  with_tool(() => {
    try_two_designs()
    for folder in ["a", "b"] { remove_fingerprint(folder) }
    copy_file("catalog", from: "a", to: "b")
    before = files_of("b")
    expect run_command("apply b", input: "remove west") == damaged(mixed)
    expect files_of("b") == before
  })
}

test "an older store is protected once its first edit is in the log" with scenarios {
  with_store(() => {
    _ = output_of("create other --tile 2", input: valleys.replace("19 16 19", "19 18 19"))
    for folder in ["s", "other"] { remove_fingerprint(folder) }
    leave_in_log("culvert west 1,3")
    copy_file("tiles", from: "other", to: "s")
    expect_every_command_refuses("s", mixed)
  })
}

test "a log that has only its number isn't replayed over a store with a fingerprint"
    with scenarios {
  with_tool(() => {
    _ = output_of("create s --tile 2", input: river)
    for steps in ["set 0,0 7", "culvert west 5,0"] { _ = output_of("apply s", input: steps) }
    write_file("s/log", from_hex(log_without_previous))
    expect_every_command_refuses("s", "the log is out of step with the catalog")
  })
}

test "a store that the earlier program made from degrees answers as before" with scenarios {
  tiles = "0100000000000000c19327bbd0070000010100000000000000e80300000002000000000000008a9742f5"
  contents = "866f01333dbd4a3eb6f8bb15e7ea018a9742f501838badf8b27bfe82a36b949100e20000000000a0"
    + "5ec082a36b949100e20000000000a04740e2ab49d9785634323f833d848f90af991840020183d469"
    + "f6b26dcb0000a103df30a7667bc7456d6f757468824bba69f40243312c30e062456d6f757468824b"
    + "ba69f40243312c30715abe59"
  with_tool(() => {
    write_file("s/tiles", from_hex(tiles))
    write_file("s/catalog", from_hex(contents))
    expect output_of("culverts s") == "mouth at 1,0 drains 2 cells (0.0000 ha)\n"
    expect output_of("apply s", input: "set 1,0 3").ends_with("1 cell (0.0000 ha), was 2\n")
    expect output_of("export s areas").ends_with("cellsize 0.000277777778\n2 1\n")
  })
}

test "sinks reads an older store through its log, and leaves that there" with scenarios {
  with_tool(() => {
    write_older_store()
    expect output_of("sinks s") == "5,0: 1.000 m, on the edge, drains 6 cells (0.0006 ha)\n"
    write_file("s/log", from_hex(log_without_previous))
    before = files_of("s")
    expect output_of("sinks s") == """
      3,0: 0.000 m, on the edge, drains 5 cells (0.0005 ha)
      5,0: 1.000 m, on the edge, drains 1 cell (0.0001 ha)

      """

    expect files_of("s") == before
  })
}

test "a fill gives an older store its fingerprint, as any edit does" with scenarios {
  with_site(() => {
    remove_fingerprint("site")
    expect output_of("fill site 0.3").starts_with("edit 2: 3 heights changed")
    [_, some(contents), _] = files_of("site") else panic("the store has no catalog")
    expect catalog.decode(contents) is some(found) and found.fingerprint is not none
    expect output_of("check site") == "ok: 49 cells (0.4900 ha) in 3 sinks\n"
  })
}

test "the help gives --total" with scenarios {
  with_tool(() => {
    expect output_of(each("--help", "culverts --help")).contains("--total")
  })
}

test "a bad page on a culvert's course stops the total, but not the plain list" with scenarios {
  with_tool(() => {
    _ = output_of("create s --tile 2", input: river)
    _ = output_of("apply s", input: "culvert head 0,0")
    revert_last_page()
    expect run_command("culverts s --total") == damaged(stale)
    flip_bit("tiles", stamp_size + river_page_size)
    expect run_command("culverts s --total") == damaged("tile 1 fails its checksum")
    expect output_of("culverts s") == "head at 0,0 drains 1 cell (0.0001 ha)\n"
  })
}

test "a course that loops or leaves the grid behind a good checksum is damage" with scenarios {
  with_store(() => {
    _ = output_of("apply s", input: "culvert corner 0,0")
    slot = each(0, 3)
    forge((edit tile) => tile.cells[slot].direction = :north)
    expect run_command("culverts s --total") == damaged("the course from 0,0 reaches no sink")
  })
}

test "culverts that claim more land than there is are damage" with scenarios {
  with_store(() => {
    place_culverts_with_wrong_totals()
    expect run_command("culverts s --total")
      == damaged("the culverts drain more cells than the grid has")
  })
}

test "a total reads an older store through its log, and leaves it as it is" with scenarios {
  with_tool(() => {
    write_older_store()
    if each(false, true) { write_file("s/log", from_hex(log_without_previous)) }
    before = files_of("s")
    expect output_of("culverts s --total")
      == "through culverts: 0 cells (0.0000 ha)\nelsewhere: 6 cells (0.0006 ha)\n"
    expect files_of("s") == before
  })
}

fn remove_page_checksums() {
  remove_fingerprint("s")
  change_catalog((edit contents) => contents.page_checksums.clear())
}

test "an older store's total doesn't follow a course through an older page" with scenarios {
  with_tool(() => {
    _ = output_of("create s --tile 2", input: river)
    _ = output_of("apply s", input: "culvert head 0,0\nculvert ford 3,0\nset 1,0 0")
    cut = saved("tiles")
    _ = output_of("apply s", input: "set 1,0 5")
    remove_page_checksums()
    expect output_of("culverts s --total")
      .ends_with("through culverts: 4 cells (0.0004 ha)\nelsewhere: 2 cells (0.0002 ha)\n")

    // On this page, the water from head never gets to ford.
    (pages, end) = (saved("tiles"), stamp_size + river_page_size)
    write_file("s/tiles", concat([pages[..stamp_size], cut[stamp_size..end], pages[end..]]))
    expect run_command("culverts s --total") == damaged("cell 1,0 has a total of 3, but 2 reach it")
  })
}

// For end_to_end/rounding.tests, which can't see `FillDepth`.
pub fn depth_in_argument(word: Str) -> Int? {
  FillDepth.read(word).map(depth => Int(depth.millimeters))
}
