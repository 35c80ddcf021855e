// Files that are spoiled, forged, stale or another store's.
import server/scenarios { read_file_bytes, remove_file, run_command, write_file }
import /src/checksum
import /src/layout { Layout }
import /src/page
import /src/page_file { stamp_size }
import /src/tile { Tile }
import ./harness {
  change_catalog, copy_file, copy_store, damaged, expect_every_command_refuses, leave_in_log, mixed,
  output_of, saved, stale, with_tool,
}
import ./samples {
  breach, replace_last_page, river, river_page_size, three_culverts, try_two_designs, valleys,
  with_store,
}

fn flip_bit(name: Str, at: Int) {
  var contents = saved(name)
  contents[at] ^= 1
  write_file("s/{name}", contents)
}

test "damaged files are reported, and good tiles can still be read" with scenarios {
  with_store(() => {
    expect output_of("check s") == "ok: 20 cells (0.2000 ha) in 2 sinks\n"
    write_file("s/tiles", saved("tiles")[..saved("tiles").size - 1])
    expect run_command("check s") == damaged("tile 5 is cut short")
    flip_bit("tiles", stamp_size + 5)
    expect run_command("cell s 0,0") == damaged("tile 0 fails its checksum")
    expect output_of("cell s 1,3").contains("12 cells")
    flip_bit("tiles", 0)
    expect run_command("cell s 1,3") == damaged("the tiles' stamp fails its checksum")
    flip_bit("catalog", 9)
    expect run_command("cell s 1,3") == damaged("the catalog fails its checksum")
    remove_file("s/catalog")
    expect run_command("cell s 1,3") == damaged("the catalog is missing")
  })
}

// Changes the first tile as a bug might, and gives it a good checksum, which the catalog lists.
fn forge(change: fn(edit Tile)) {
  layout = Layout { columns: 5, rows: 4, tile_side: 2 }
  pages = saved("tiles")
  end = stamp_size + page.size(layout, 0)
  var tile = page.decode(layout, 0, pages[stamp_size..end]) else panic("the page is damaged")
  change(edit tile)
  forged = page.encode(0, tile)
  write_file("s/tiles", concat([pages[..stamp_size], forged, pages[end..]]))
  change_catalog((edit contents) => contents.page_checksums[0] = checksum.stored_in(forged))
}

test "check finds a wrong total or direction behind a good checksum" with scenarios {
  with_store(() => {
    forge((edit tile) => tile.cells[3].area += 1)
    expect run_command("check s") == damaged("cell 1,1 has a total of 5, but 4 reach it")
    forge((edit tile) => tile.cells[0].direction = :south)
    expect run_command("check s") == damaged("cell 0,0 has the wrong direction")
  })
}

test "a course that loops or leaves the grid behind a good checksum is damage" with scenarios {
  with_store(() => {
    _ = output_of("apply s", input: "culvert corner 0,0")
    slot = each(0, 3)
    forge((edit tile) => tile.cells[slot].direction = :north)
    expect run_command("culverts s --total") == damaged("the course from 0,0 reaches no sink")
  })
}

fn place_culverts_with_wrong_totals() {
  _ = output_of("apply s", input: three_culverts)
  change_catalog((edit contents) => for _, edit culvert in contents.culverts { culvert.area = 12 })
}

test "check finds a culvert whose total is out of date" with scenarios {
  with_store(() => {
    place_culverts_with_wrong_totals()
    expect run_command("check s") == damaged("culvert east doesn't have its cell's total")
  })
}

test "culverts that claim more land than there is are damage" with scenarios {
  with_store(() => {
    place_culverts_with_wrong_totals()
    expect run_command("culverts s --total")
      == damaged("the culverts drain more cells than the grid has")
  })
}

fn last_page() -> List<u8> { copy saved("tiles").last_items(river_page_size) }

// Cuts the river and joins it up again, and then puts back its last page as the cut left it.
fn revert_last_page() {
  _ = output_of("apply s", input: "set 1,0 0")
  older = last_page()
  _ = output_of("apply s", input: "set 1,0 5")
  expect output_of("cell s 5,0").contains("drains 6 cells")
  replace_last_page(older)
}

test "a stale page is reported, and no edit builds on it" with scenarios {
  with_tool(() => {
    _ = output_of("create s --tile 2", input: river)
    revert_last_page()
    before = (saved("tiles"), saved("catalog"))
    expect run_command("cell s 5,0") == damaged(stale)
    expect run_command("check s") == damaged(stale)
    expect run_command("sinks s") == damaged(stale)
    expect run_command("fill s 1") == damaged(stale)
    expect run_command("export s areas").exit_code == 3
    expect run_command("apply s", input: "set 3,0 0") == damaged(stale)
    expect run_command("apply s", input: "culvert mouth 5,0") == damaged(stale)
    expect (saved("tiles"), saved("catalog")) == before
    expect output_of("cell s 3,0").contains("drains 4 cells")
  })
}

test "a page that no edit has touched can't be swapped for another store's" with scenarios {
  with_tool(() => {
    _ = output_of("create s --tile 2", input: river)
    _ = output_of("create other --tile 2", input: river.replace("6 5 4", "6 0 4"))
    replace_last_page((read_file_bytes("other/tiles") else []).last_items(river_page_size))
    expect run_command("cell s 5,0") == damaged(stale)
  })
}

test "a bad page on a culvert's course stops the total, but not the plain list" with scenarios {
  with_tool(() => {
    _ = output_of("create s --tile 2", input: river)
    _ = output_of("apply s", input: "culvert head 0,0")
    revert_last_page()
    expect run_command("culverts s --total") == damaged(stale)
    flip_bit("tiles", stamp_size + river_page_size)
    expect run_command("culverts s --total") == damaged("tile 1 fails its checksum")
    expect output_of("culverts s") == "head at 0,0 drains 1 cell (0.0001 ha)\n"
  })
}

test "a file from a copy that has other edits is reported by every command" with scenarios {
  with_tool(() => {
    try_two_designs()
    name = each("catalog", "tiles")
    copy_file(name, from: "b", to: "backup")
    copy_file(name, from: "a", to: "b")
    expect_every_command_refuses("b", mixed)

    copy_file(name, from: "backup", to: "b")
    expect output_of("culverts b") == """
      east at 3,3 drains 8 cells (0.0800 ha)
      west at 1,3 drains 12 cells (0.1200 ha)

      """
  })
}

test "another survey's catalog is reported, though neither store was ever edited" with scenarios {
  with_store(() => {
    grid = each(
      valleys.replace("19 16 19", "19 18 19"),
      valleys.replace("cellsize 10", "cellsize 30"),
      valleys.replace("xllcorner 100", "xllcorner 900"),
      river,
    )

    _ = output_of("create other --tile 2", input: grid)
    copy_file("catalog", from: "other", to: "s")
    expect_every_command_refuses("s", mixed)
  })
}

test "a log that was left behind isn't replayed over a copy that has other edits" with scenarios {
  with_store(() => {
    _ = output_of("create copy valleys.asc --tile 2")
    for name in ["s", "copy"] { _ = output_of("apply {name}", input: three_culverts) }
    _ = output_of("apply copy", input: breach)
    leave_in_log("set 0,0 30")
    copy_store(from: "copy", to: "s")

    refusal = damaged("the log is out of step with the catalog")
    expect run_command("culverts s") == refusal
    expect run_command("apply s", input: "remove east") == refusal
    remove_file("s/log")
    expect output_of("culverts s") == output_of("culverts copy")
    expect output_of("export s heights") == output_of("export copy heights")
  })
}

// Each of these changes the store, and no two leave it the same.
fn edits_in_round(round: Int) -> List<Text> {
  ["culvert c {round},0", "set 0,0 {30 + round}", "set 4,3 {30 + round}"]
}

test "a log is taken only by the version that its edit began with, or ends with" with scenarios {
  with_store(() => {
    (ours, theirs) = ([each(0..3), each(0..3)], [each(0..3), each(0..3), 0])
    _ = output_of("apply s", input: edits_in_round(0)[ours[0]])
    leave_in_log(edits_in_round(1)[ours[1]])
    _ = output_of("create copy valleys.asc --tile 2")
    for round, choice in theirs {
      _ = output_of("apply copy", input: edits_in_round(round)[choice])
      write_file("copy/log", saved("log"))
      if round < ours.size and theirs[..round + 1] == ours[..round + 1] {
        expect output_of("last copy") == output_of("last s")
        expect output_of("export copy heights") == output_of("export s heights")
      } else {
        expect run_command("last copy") == damaged("the log is out of step with the catalog")
        expect run_command("apply copy") == damaged("the log is out of step with the catalog")
      }

      remove_file("copy/log")
    }
  })
}
