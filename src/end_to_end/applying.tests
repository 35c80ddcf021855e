// What `apply` does to the ground and the culverts, and what it reports.
import server/scenarios { check_concurrent, run_command, write_file }
import ./harness { failure, output_of, saved, whole_state }
import ./samples { breach, header, three_culverts, with_store }

test "an edit reroutes the totals, and last repeats its report" with scenarios {
  with_store(() => {
    expect output_of("last s") == "no edits yet\n"
    summary = "edit 1: 2 heights changed, 3 cells diverted, 0 culverts affected\n"
    expect output_of("apply s", input: breach) == summary
    expect output_of("last s") == summary
    expect output_of("cell s 1,3").contains("15 cells")
    expect output_of("check s") == "ok: 20 cells (0.2000 ha) in 2 sinks\n"
  })
}

test "an edit that's sent twice is committed once" with scenarios {
  with_store(() => {
    _ = output_of("apply s", input: breach)
    expect output_of("apply s", input: breach)
      == "nothing to change, so the store stays at edit 1\n"
  })
}

test "one bad step refuses the whole edit" with scenarios {
  with_store(() => {
    before = saved("tiles")
    expect run_command("apply s", input: breach + "set 0,-1 5\n")
      == failure(1, "line 3: 0,-1 is off the grid, which runs from 0,0 to 4,3")
    expect saved("tiles") == before and output_of("last s") == "no edits yet\n"
    expect run_command("apply nowhere", input: breach) == failure(1, "nowhere holds no store")
  })
}

fn exported_heights() -> Text {
  output_of("export s heights").trim_prefix(header).replace(".000", "")
}

test "a ditch only digs, a bank only fills, and each step builds on the last" with scenarios {
  with_store(() => {
    steps = "bank 0,1 16 4,1 16\nditch 3,0 18 3,2 12 1,2 10\n"
    expect output_of("apply s", input: steps).starts_with("edit 1: 4 heights changed")
    expect exported_heights() == "19 16 19 17 19\n17 16 17 15 17\n15 10 11 12 15\n13 10 13 11 13\n"
    expect output_of("apply s", input: steps).starts_with("nothing to change")
  })
}

test "a route has to stay on the grid, and keep moving" with scenarios {
  with_store(() => {
    expect run_command("apply s", input: "bank 0,0 1 9223372036854775807,0 1")
      == failure(1, "line 1: 9223372036854775807,0 is off the grid, which runs from 0,0 to 4,3")
    expect run_command("apply s", input: "ditch 0,0 2 0,0 1")
      == failure(1, "line 1: two points in a row are both at 0,0")
  })
}

test "an edit lists the culverts that gained or lost land, and no others" with scenarios {
  with_store(() => {
    _ = output_of("apply s", input: three_culverts)
    expect output_of("apply s", input: breach) == """
      edit 2: 2 heights changed, 3 cells diverted, 2 culverts affected
      east at 3,3 drains 5 cells (0.0500 ha), was 8
      west at 1,3 drains 15 cells (0.1500 ha), was 12

      """

    expect output_of("culverts s") == """
      east at 3,3 drains 5 cells (0.0500 ha)
      head at 1,1 drains 4 cells (0.0400 ha)
      west at 1,3 drains 15 cells (0.1500 ha)

      """
  })
}

test "an edit lists the culverts that it placed, moved or removed" with scenarios {
  with_store(() => {
    _ = output_of("apply s", input: three_culverts)
    expect output_of(
      "apply s",
      input: "remove east\nculvert head 1,2\nculvert bäck 0,0\nculvert west 1,3",
    ) == """
      edit 2: 0 heights changed, 0 cells diverted, 3 culverts affected
      bäck at 0,0 drains 1 cell (0.0100 ha), new
      east is removed
      head at 1,2 drains 7 cells (0.0700 ha), was 4 at 1,1

      """

    expect run_command("apply s", input: "remove east")
      == failure(1, "line 1: there's no culvert named east")
    expect run_command("apply s", input: "culvert far 0,4").exit_code == 1
  })
}

test "a command that overlaps an edit runs as if before it or after it" with scenarios {
  with_store(() => {
    write_file("breach", breach)
    write_file("dam", "set 1,2 30\nset 2,2 31\n")
    (first, second) = each(
      ("apply s breach", "apply s dam"),
      ("apply s breach", "export s areas"),
      ("export s areas", "apply s breach"),
      ("apply s breach", "sinks s"),
      ("sinks s", "apply s breach"),
    )
    check_concurrent(first, second, reads: whole_state)
  })
}
