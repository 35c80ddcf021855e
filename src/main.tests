// These tests run the real main on a simulated machine.
import server/scenarios { CommandResult, check_all_or_nothing, read_file, run_command, write_file }

const header = "ncols 5\nnrows 4\nxllcorner 100\nyllcorner 200\ncellsize 10\n"

// Two valleys that run south, in columns 1 and 3.
const valleys = header + """
  19 16 19 17 19
  17 14 17 15 17
  15 12 15 13 15
  13 10 13 11 13

  """

fn with_tool(scene: fn()) {
  scenarios.run(main, autostart: false, files: [("valleys.asc", valleys)], scene)
}

// The store "s" has the valleys, in six tiles.
fn with_store(scene: fn()) {
  with_tool(() => {
    expect output_of("create s valleys.asc --tile 2") == ""
    scene()
  })
}

fn output_of(command: Str, input: Str = "") -> Text {
  result = run_command(command, input: input)
  expect result.exit_code == 0 and result.stderr == ""
  result.stdout
}

fn failure(exit_code: Int, message: Str) -> CommandResult {
  CommandResult { exit_code, stderr: "drainage: {message}\n" }
}

test "a new store exports its heights, directions and areas" with scenarios {
  with_store(() => {
    expect output_of("export s heights")
      .starts_with(header + "19.000 16.000 19.000 17.000 19.000\n")
    expect output_of("export s directions")
      == header + "2 4 8 4 8\n2 4 8 4 8\n2 4 8 4 8\n1 0 16 0 16\n"
    expect output_of("export s areas") == header + "1 1 1 1 1\n1 4 1 3 1\n1 7 1 5 1\n1 12 1 8 1\n"
  })
}

test "exported heights make the same store, whatever its tiles" with scenarios {
  with_store(() => {
    expect output_of("create copy", input: output_of("export s heights")) == ""
    expect output_of("export copy areas") == output_of("export s areas")
  })
}

test "create overwrites neither a store nor other files" with scenarios {
  with_store(() => {
    expect run_command("create s valleys.asc") == failure(1, "s already holds a store")
    write_file("papers/catalog", "mine")
    expect run_command("create papers valleys.asc") == failure(1, "papers isn't empty")
    expect read_file("papers/catalog") == "mine"
  })
}

test "a bad grid leaves no store behind" with scenarios {
  with_tool(() => {
    expect run_command("create s --tile 2", input: valleys + "7\n")
      == failure(1, "line 10: the grid has more cells than its header says")
    expect run_command("export s areas") == failure(1, "s holds no store")
    expect read_file("s/tiles.unfinished") is none
    expect output_of("create s valleys.asc") == ""
  })
}

test "a wrong command line and a missing file have their own exit codes" with scenarios {
  with_tool(() => {
    expect run_command("create s valleys.asc --tile 0").exit_code == 2
    expect run_command("create s nowhere.asc") == failure(4, "nowhere.asc: no such file or folder")
  })
}

test "whatever fails, create leaves a whole store or none" with scenarios {
  with_tool(() => check_all_or_nothing("create s valleys.asc --tile 3", reads: ["export s areas"]))
}
