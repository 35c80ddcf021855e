// Stores and logs that earlier versions of the program wrote. formats.stet names their formats.
import codec
import server/scenarios { check_all_or_nothing, read_file_bytes, run_command, write_file }
import /src/catalog
import /src/fixtures
import /src/page_file { stamp_size }
import ./harness {
  change_catalog, copy_file, damaged, expect_every_command_refuses, files_of, leave_in_log, mixed,
  output_of, saved, stale, whole_state, with_tool,
}
import ./samples {
  replace_last_page, river, river_page_size, try_two_designs, valleys, with_site, with_store,
}

fn from_hex(digits: Str) -> List<u8> { codec.from_hex(digits) else panic("that isn't hex") }

// The river, cut and joined up again by the program that wrote pre-list stores.
fn write_pre_list_store() {
  tiles = "0200000000000000a814636070170000010100000000000000881300000102000000000000000af0"
    + "d2c8a00f0000010300000000000000b80b0000010400000000000000206b1b3fd007000001050000"
    + "0000000000e803000000060000000000000013c70b5c"
  contents = "85333dbd4a3eb6f8bb15e702838badf8b27bfe82a36b949100e2000000000000000082a36b949100"
    + "e20000000000000000e2000000000000f03f833d848f90af9902060183d469f6b26dcb010260606f"
    + "d71e02"
  write_file("s/tiles", from_hex(tiles))
  write_file("s/catalog", from_hex(contents))
}

// That store's last page as the cut left it.
const cut_river_page = "d0070000010200000000000000e8030000000300000000000000da491d17"

// That store's third edit, as that program logged it.
const log_without_previous =
  "822f3eeef86401581ea00f0000010300000000000000000000000005000000000000006a1315c102"
    + "581ed0070000100100000000000000e8030000000100000000000000629d6d1d866f01333dbd4a3e"
    + "b6f8bb15e7ea030af0d2c86a1315c1629d6d1d03838badf8b27bfe82a36b949100e2000000000000"
    + "000082a36b949100e20000000000000000e2000000000000f03f833d848f90af9902060183d469f6"
    + "b26dcb01026060fce1de07"

fn make_pre_fingerprint(folder: Str) {
  [some(tiles), some(contents), _] = files_of(folder) else panic("{folder} holds no store")
  rewritten = fixtures.as_pre_fingerprint(tiles, contents)
  write_file("{folder}/tiles", rewritten.0)
  write_file("{folder}/catalog", rewritten.1)
}

fn make_pre_list() {
  make_pre_fingerprint("s")
  change_catalog((edit contents) => contents.page_checksums.clear())
}

test "a pre-list store can be read, and its next edit lists its pages' checksums" with scenarios {
  with_tool(() => {
    write_pre_list_store()
    expect output_of("check s") == "ok: 6 cells (0.0006 ha) in 1 sink\n"
    expect output_of("apply s", input: "culvert head 0,0").starts_with("edit 3:")
    replace_last_page(from_hex(cut_river_page))
    expect run_command("cell s 5,0") == damaged(stale)
  })
}

test "a pre-list store whose page is already stale can't be edited" with scenarios {
  with_tool(() => {
    write_pre_list_store()
    replace_last_page(from_hex(cut_river_page))
    expect run_command(each("apply s", "fill s 1"), input: "set 3,0 0")
      == damaged("cell 4,0 has a total of 2, but 5 reach it")
  })
}

test "whatever fails, a pre-list store's first edit happens once or not at all" with scenarios {
  with_tool(() => {
    write_pre_list_store()
    check_all_or_nothing("apply s", input: "set 3,0 0", reads: whole_state)
  })
}

test "a pre-list store's total doesn't follow a course through a stale page" with scenarios {
  with_tool(() => {
    _ = output_of("create s --tile 2", input: river)
    _ = output_of("apply s", input: "culvert head 0,0\nculvert ford 3,0\nset 1,0 0")
    cut = saved("tiles")
    _ = output_of("apply s", input: "set 1,0 5")
    make_pre_list()
    expect output_of("culverts s --total")
      .ends_with("through culverts: 4 cells (0.0004 ha)\nelsewhere: 2 cells (0.0002 ha)\n")

    // On this page, the water from head never gets to ford.
    (pages, end) = (saved("tiles"), stamp_size + river_page_size)
    write_file("s/tiles", concat([pages[..stamp_size], cut[stamp_size..end], pages[end..]]))
    expect run_command("culverts s --total") == damaged("cell 1,0 has a total of 3, but 2 reach it")
  })
}

test "a log from before logs had the previous catalog is still replayed" with scenarios {
  with_tool(() => {
    write_pre_list_store()
    write_file("s/log", from_hex(log_without_previous))
    expect output_of("cell s 5,0").contains("drains 1 cell")
    expect output_of("apply s", input: "set 3,0 0").ends_with("stays at edit 3\n")
    expect output_of("check s").starts_with("ok") and read_file_bytes("s/log") is none
  })
}

test "sinks reads a pre-list store through its log, and leaves that there" with scenarios {
  with_tool(() => {
    write_pre_list_store()
    expect output_of("sinks s") == "5,0: 1.000 m, on the edge, drains 6 cells (0.0006 ha)\n"
    write_file("s/log", from_hex(log_without_previous))
    before = files_of("s")
    expect output_of("sinks s") == """
      3,0: 0.000 m, on the edge, drains 5 cells (0.0005 ha)
      5,0: 1.000 m, on the edge, drains 1 cell (0.0001 ha)

      """

    expect files_of("s") == before
  })
}

test "a total reads a pre-list store through its log, and leaves it as it is" with scenarios {
  with_tool(() => {
    write_pre_list_store()
    if each(false, true) { write_file("s/log", from_hex(log_without_previous)) }
    before = files_of("s")
    expect output_of("culverts s --total")
      == "through culverts: 0 cells (0.0000 ha)\nelsewhere: 6 cells (0.0006 ha)\n"
    expect files_of("s") == before
  })
}

test "a log that has only its number isn't replayed over a store with a fingerprint"
    with scenarios {
  with_tool(() => {
    _ = output_of("create s --tile 2", input: river)
    for steps in ["set 0,0 7", "culvert west 5,0"] { _ = output_of("apply s", input: steps) }
    write_file("s/log", from_hex(log_without_previous))
    expect_every_command_refuses("s", "the log is out of step with the catalog")
  })
}

test "a pre-fingerprint store's first edit doesn't vouch for another copy's catalog"
    with scenarios {
  with_tool(() => {
    try_two_designs()
    for folder in ["a", "b"] { make_pre_fingerprint(folder) }
    copy_file("catalog", from: "a", to: "b")
    before = files_of("b")
    expect run_command("apply b", input: "remove west") == damaged(mixed)
    expect files_of("b") == before
  })
}

test "a pre-fingerprint store is protected once its first edit is in the log" with scenarios {
  with_store(() => {
    _ = output_of("create other --tile 2", input: valleys.replace("19 16 19", "19 18 19"))
    for folder in ["s", "other"] { make_pre_fingerprint(folder) }
    leave_in_log("culvert west 1,3")
    copy_file("tiles", from: "other", to: "s")
    expect_every_command_refuses("s", mixed)
  })
}

test "a fill gives a pre-fingerprint store its fingerprint, as any edit does" with scenarios {
  with_site(() => {
    make_pre_fingerprint("site")
    expect output_of("fill site 0.3").starts_with("edit 2: 3 heights changed")
    [_, some(contents), _] = files_of("site") else panic("the store has no catalog")
    expect catalog.decode(contents) is some(found) and found.fingerprint is not none
    expect output_of("check site") == "ok: 49 cells (0.4900 ha) in 3 sinks\n"
  })
}

test "a pre-fingerprint store's edit takes the catalog of the same heights at another cellsize"
    with scenarios {
  with_store(() => {
    _ = output_of("create other --tile 2", input: valleys.replace("cellsize 10", "cellsize 30"))
    for folder in ["s", "other"] { make_pre_fingerprint(folder) }
    copy_file("catalog", from: "other", to: "s")
    expect output_of("apply s", input: "culvert west 1,3").ends_with("12 cells (1.0800 ha), new\n")
  })
}

test "a store that the earlier program made from degrees answers as before" with scenarios {
  tiles = "0100000000000000c19327bbd0070000010100000000000000e80300000002000000000000008a9742f5"
  contents = "866f01333dbd4a3eb6f8bb15e7ea018a9742f501838badf8b27bfe82a36b949100e20000000000a0"
    + "5ec082a36b949100e20000000000a04740e2ab49d9785634323f833d848f90af991840020183d469"
    + "f6b26dcb0000a103df30a7667bc7456d6f757468824bba69f40243312c30e062456d6f757468824b"
    + "ba69f40243312c30715abe59"
  with_tool(() => {
    write_file("s/tiles", from_hex(tiles))
    write_file("s/catalog", from_hex(contents))
    expect output_of("culverts s") == "mouth at 1,0 drains 2 cells (0.0000 ha)\n"
    expect output_of("apply s", input: "set 1,0 3").ends_with("1 cell (0.0000 ha), was 2\n")
    expect output_of("export s areas").ends_with("cellsize 0.000277777778\n2 1\n")
  })
}
