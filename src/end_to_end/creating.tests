// Making a store from a grid, and reading it back.
import server/scenarios {
  check_all_or_nothing, check_concurrent, read_file, run_command, write_file,
}
import ./harness { failure, output_of, with_tool }
import ./samples { header, valleys, with_store }

test "a new store exports its heights, directions and areas" with scenarios {
  with_store(() => {
    expect output_of("export s heights")
      .starts_with(header + "19.000 16.000 19.000 17.000 19.000\n")
    expect output_of("export s directions")
      == header + "2 4 8 4 8\n2 4 8 4 8\n2 4 8 4 8\n1 0 16 0 16\n"
    expect output_of("export s areas") == header + "1 1 1 1 1\n1 4 1 3 1\n1 7 1 5 1\n1 12 1 8 1\n"
  })
}

test "exported heights make the same store, whatever its tiles" with scenarios {
  with_store(() => {
    expect output_of("create copy", input: output_of("export s heights")) == ""
    expect output_of("export copy areas") == output_of("export s areas")
  })
}

test "cell shows a height, a direction and an area" with scenarios {
  with_store(() => {
    expect output_of("cell s 4,0") == "4,0: 19.000 m, runs southwest, drains 1 cell (0.0100 ha)\n"
    expect output_of("cell s 1,3") == "1,3: 10.000 m, is a sink, drains 12 cells (0.1200 ha)\n"
    expect run_command("cell s 5,0")
      == failure(1, "5,0 is off the grid, which runs from 0,0 to 4,3")
    expect run_command("cell s 5").exit_code == 2
  })
}

test "create overwrites neither a store nor other files" with scenarios {
  with_store(() => {
    expect run_command("create s valleys.asc") == failure(1, "s already holds a store")
    write_file("papers/catalog", "mine")
    expect run_command("create papers valleys.asc") == failure(1, "papers isn't empty")
    expect read_file("papers/catalog") == "mine"
  })
}

test "a bad grid leaves no store behind" with scenarios {
  with_tool(() => {
    expect run_command("create s --tile 2", input: valleys + "7\n")
      == failure(1, "line 10: the grid has more cells than its header says")
    expect run_command("export s areas") == failure(1, "s holds no store")
    expect read_file("s/tiles.unfinished") is none
    expect output_of("create s valleys.asc") == ""
  })
}

test "a header that promises far too many cells is refused like any short grid" with scenarios {
  with_tool(() => {
    grid = valleys.replace("ncols 5\nnrows 4", "ncols 16777216\nnrows 16777216")
    expect run_command("create s --tile 1", input: grid)
      == failure(1, "line 9: the grid ends before its last cell")
  })
}

fn valleys_at(x: Str, y: Str, cell_size: Str) -> Text {
  valleys.replace(header, "ncols 5\nnrows 4\nxllcorner {x}\nyllcorner {y}\ncellsize {cell_size}\n")
}

const in_degrees = "cellsize is under 0.01, so the grid may be in degrees, and has to be in meters"

test "a survey in degrees is refused, and leaves no store in the way of one in meters"
    with scenarios {
  with_tool(() => {
    write_file("degrees.asc", valleys_at("-122.5", "47.25", "0.000277777778"))
    expect run_command("create site degrees.asc") == failure(1, in_degrees)
    expect run_command("culverts site") == failure(1, "site holds no store")

    write_file("meters.asc", valleys_at("537830", "5233050", "30"))
    expect output_of("create site meters.asc") == ""
    expect output_of("apply site", input: "culvert west 1,3\nculvert east 3,3") == """
      edit 1: 0 heights changed, 0 cells diverted, 2 culverts affected
      east at 3,3 drains 8 cells (0.7200 ha), new
      west at 1,3 drains 12 cells (1.0800 ha), new

      """
  })
}

test "the smallest cell is exactly a centimeter" with scenarios {
  with_tool(() => {
    grid =
      each(valleys_at("100", "200", "0.00999"), valleys_at("-122.5", "47.25", "8.333333333333e-03"))
    expect run_command("create site", input: grid) == failure(1, in_degrees)
    expect output_of("create site", input: valleys_at("100", "200", "0.01")) == ""
    expect output_of("check site") == "ok: 20 cells (0.0000 ha) in 2 sinks\n"
  })
}

test "of two creates into one folder, the second is refused" with scenarios {
  with_tool(
    () => check_concurrent(
      "create s valleys.asc --tile 2",
      "create s valleys.asc --tile 3",
      reads: ["export s areas"],
    )
  )
}

test "whatever fails, create leaves a whole store or none" with scenarios {
  with_tool(() => check_all_or_nothing("create s valleys.asc --tile 3", reads: ["export s areas"]))
}
