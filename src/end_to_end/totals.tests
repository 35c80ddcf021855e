// The two figures that `culverts --total` adds to the list.
import server/scenarios { check_concurrent, run_command, write_file }
import ./harness { failure, files_of, output_of, with_tool }
import ./samples { breach, river, three_culverts, with_site, with_store }

test "--total adds two lines to the list, and changes nothing" with scenarios {
  with_site(() => {
    expect output_of("culverts site --total") == """
      east at 5,5 drains 9 cells (0.0900 ha)
      west at 1,5 drains 1 cell (0.0100 ha)
      through culverts: 10 cells (0.1000 ha)
      elsewhere: 39 cells (0.3900 ha)

      """

    expect output_of("fill site 0.3") == """
      edit 2: 3 heights changed, 2 cells diverted, 1 culvert affected
      west at 1,5 drains 16 cells (0.1600 ha), was 1

      """

    before = files_of("site")
    list = "east at 5,5 drains 9 cells (0.0900 ha)\nwest at 1,5 drains 16 cells (0.1600 ha)\n"
    expect output_of("culverts site --total")
      == list + "through culverts: 25 cells (0.2500 ha)\nelsewhere: 24 cells (0.2400 ha)\n"
    expect output_of("culverts site") == list
    expect run_command("culverts nowhere --total") == failure(1, "nowhere holds no store")
    expect files_of("site") == before
  })
}

test "with no culverts, the whole survey drains elsewhere" with scenarios {
  with_site(() => {
    _ = output_of("create bare --tile 2", input: output_of("export site heights"))
    expect output_of("culverts bare --total")
      == "through culverts: 0 cells (0.0000 ha)\nelsewhere: 49 cells (0.4900 ha)\n"
  })
}

test "land counts once, though its culverts share a cell or lie one below another" with scenarios {
  with_tool(() => {
    _ = output_of("create s valleys.asc --tile {each(1, 2, 64)}")
    _ = output_of("apply s", input: three_culverts + "culvert twin 3,3\n")
    expect output_of("culverts s --total") == """
      east at 3,3 drains 8 cells (0.0800 ha)
      head at 1,1 drains 4 cells (0.0400 ha)
      twin at 3,3 drains 8 cells (0.0800 ha)
      west at 1,3 drains 12 cells (0.1200 ha)
      through culverts: 20 cells (0.2000 ha)
      elsewhere: 0 cells (0.0000 ha)

      """
  })
}

test "each figure's hectares come from its own cells" with scenarios {
  with_tool(() => {
    _ = output_of("create s", input: river.replace("cellsize 1", "cellsize 0.6"))
    _ = output_of("apply s", input: "set 1,0 9\nculvert a 0,0\nculvert b 4,0")
    expect output_of("culverts s --total") == """
      a at 0,0 drains 1 cell (0.0000 ha)
      b at 4,0 drains 4 cells (0.0001 ha)
      through culverts: 5 cells (0.0002 ha)
      elsewhere: 1 cell (0.0000 ha)

      """
  })
}

test "a total that overlaps an edit is all from before it or all from after it" with scenarios {
  with_store(() => {
    _ = output_of("apply s", input: "culvert west 1,3\nculvert head 3,1")
    write_file("breach", breach + "culvert new 3,2")
    (first, second) =
      each(("apply s breach", "culverts s --total"), ("culverts s --total", "apply s breach"))
    check_concurrent(first, second, reads: ["culverts s --total"])
  })
}
