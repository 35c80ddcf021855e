// Listing the sinks, and filling the shallow ones.
import server/scenarios { check_concurrent, run_command, write_file }
import ./harness { failure, files_of, output_of, with_tool }
import ./samples { grid_text, site_state, with_site }

test "sinks lists each with its depth, the largest first, and changes nothing" with scenarios {
  with_site(() => {
    before = files_of("site")
    expect output_of("sinks site") == """
      5,6: 9.000 m, on the edge, drains 17 cells (0.1700 ha)
      5,2: 12.000 m, 2.500 m deep, drains 11 cells (0.1100 ha)
      1,2: 13.700 m, 0.300 m deep, drains 9 cells (0.0900 ha)
      1,4: 12.000 m, 0.000 m deep, drains 6 cells (0.0600 ha)
      1,6: 10.000 m, on the edge, drains 6 cells (0.0600 ha)

      """

    expect output_of("sinks site --min 11").lines().size == 2
    expect output_of("sinks site --min 18") == ""
    expect run_command("sinks site --min many").exit_code == 2
    expect run_command("sinks nowhere") == failure(1, "nowhere holds no store")
    expect files_of("site") == before
  })
}

const twin_pits = grid_text(["9 9 9 9 9", "9 5 5.2 5 9", "9 9 9 9 9"])

test "two sinks at one height are both measured to the rim around them" with scenarios {
  with_tool(() => {
    _ = output_of("create site", input: twin_pits)
    expect output_of("sinks site") == """
      3,1: 5.000 m, 4.000 m deep, drains 9 cells (0.0900 ha)
      1,1: 5.000 m, 4.000 m deep, drains 6 cells (0.0600 ha)

      """

    expect output_of("fill site 1") == "nothing to change, so the store stays at edit 0\n"
  })
}

test "a depth that's more than any height is printed in full" with scenarios {
  with_tool(() => {
    _ = output_of("create site", input: grid_text(["1e6 1e6 1e6", "1e6 -1e6 1e6", "1e6 1e6 1e6"]))
    expect output_of("sinks site")
      == "1,1: -1000000.000 m, 2000000.000 m deep, drains 9 cells (0.0900 ha)\n"
  })
}

test "a fill clears the sinks that are at most that deep, and can be repeated" with scenarios {
  with_site(() => {
    expect output_of("fill site 0.299") == """
      edit 2: 1 height changed, 1 cell diverted, 1 culvert affected
      west at 1,5 drains 7 cells (0.0700 ha), was 1

      """

    summary = """
      edit 3: 2 heights changed, 1 cell diverted, 1 culvert affected
      west at 1,5 drains 16 cells (0.1600 ha), was 7

      """

    expect output_of("fill site 0.3") == summary
    expect output_of("fill site 0.3") == "nothing to change, so the store stays at edit 3\n"
    expect output_of("last site") == summary
    expect output_of("export site heights") == grid_text([
      "20.000 19.000 20.000 21.000 20.000 19.000 20.000",
      "19.000 14.002 19.000 20.000 19.000 16.000 19.000",
      "18.000 14.001 18.000 19.000 18.000 12.000 18.000",
      "17.000 14.000 17.000 18.000 17.000 14.500 17.000",
      "16.000 12.001 16.000 17.000 16.000 11.500 16.000",
      "15.000 12.000 15.000 16.000 15.000 11.000 15.000",
      "14.000 10.000 14.000 15.000 14.000 9.000 14.000",
    ])

    expect output_of("sinks site --min 17") == """
      1,6: 10.000 m, on the edge, drains 21 cells (0.2100 ha)
      5,6: 9.000 m, on the edge, drains 17 cells (0.1700 ha)

      """
  })
}

test "a flat climbs a millimeter a cell from the edge" with scenarios {
  with_tool(() => {
    _ = output_of("create site", input: grid_text(["5 5 5 5 5"; 5]))
    expect output_of("fill site 0")
      == "edit 1: 9 heights changed, 9 cells diverted, 0 culverts affected\n"
    expect output_of("export site heights") == grid_text([
      "5.000 5.000 5.000 5.000 5.000",
      "5.000 5.001 5.001 5.001 5.000",
      "5.000 5.001 5.002 5.001 5.000",
      "5.000 5.001 5.001 5.001 5.000",
      "5.000 5.000 5.000 5.000 5.000",
    ])
  })
}

test "a fill can leave a cell on the edge as a sink" with scenarios {
  with_tool(() => {
    _ = output_of("create site", input: grid_text(["9 9 9", "6 5 9", "9 9 9"]))
    expect output_of("sinks site") == "1,1: 5.000 m, 1.000 m deep, drains 9 cells (0.0900 ha)\n"
    _ = output_of("fill site 1")
    expect output_of("sinks site") == "0,1: 6.000 m, on the edge, drains 9 cells (0.0900 ha)\n"
  })
}

test "a fill that would pass the limit commits nothing" with scenarios {
  with_tool(() => {
    _ = output_of("create site", input: grid_text(["1000000 1000000 1000000 1000000"; 3]))
    before = files_of("site")
    expect run_command("fill site 0")
      == failure(1, "the fill would raise 1,1 past the limit on heights")
    expect files_of("site") == before and output_of("last site") == "no edits yet\n"
  })
}

test "a fill's depth is rounded as a height is, and has to be one that isn't negative"
    with scenarios {
  with_site(() => {
    for depth in ["", "-0.1", "deep", "-0.0004", "nan", "inf", "1000000.001"] {
      expect run_command("fill site {depth}".trim()).exit_code == 2
    }

    expect output_of("fill site -0").starts_with("edit 2: 1 height changed")
    expect output_of("fill site 0.2994").starts_with("nothing to change")
    expect output_of("fill site 0.2996").starts_with("edit 3: 2 heights changed")
    expect output_of("fill site 1e6").starts_with("edit 4: 1 height changed")
  })
}

test "a fill isn't a step of apply, and needs a store" with scenarios {
  with_site(() => {
    expect run_command("apply site", input: "fill 1").exit_code == 1
    expect run_command("fill nowhere 1") == failure(1, "nowhere holds no store")
  })
}

test "a command that overlaps a fill runs as if before it or after it" with scenarios {
  with_site(() => {
    write_file("dam", "set 1,3 15\n")
    (first, second) = each(
      ("fill site 0.3", "apply site dam"),
      ("apply site dam", "fill site 0.3"),
      ("fill site 0.3", "fill site 3"),
      ("fill site 0.3", "sinks site"),
      ("sinks site", "fill site 0.3"),
    )
    check_concurrent(first, second, reads: site_state)
  })
}
