// The command line itself. What the commands do is tested in end_to_end/, with a file for each
// subject.
import server/scenarios { run_command }
import ./end_to_end/harness { failure, output_of, with_tool }

test "a wrong command line and a missing file have their own exit codes" with scenarios {
  with_tool(() => {
    expect run_command("create s valleys.asc --tile 0").exit_code == 2
    expect run_command("create s nowhere.asc") == failure(4, "nowhere.asc: no such file or folder")
  })
}

test "the help says what export can print" with scenarios {
  with_tool(() => {
    expect output_of("--help").contains("heights, directions or areas")
  })
}

test "the help gives --total" with scenarios {
  with_tool(() => {
    expect output_of(each("--help", "culverts --help")).contains("--total")
  })
}

// For end_to_end/rounding.tests, which can't see `FillDepth`.
pub fn depth_in_argument(word: Str) -> Int? {
  FillDepth.read(word).map(depth => Int(depth.millimeters))
}
