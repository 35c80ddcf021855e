// Edits that a crash or a failing disk interrupts, and the logs that they leave.
import server/scenarios {
  check_all_or_nothing, power_loss, read_file_bytes, run_command, set_disk_fault, start_command,
  write_file,
}
import ./harness { files_of, leave_in_log, output_of, whole_state }
import ./samples { breach, site_state, three_culverts, with_site, with_store }

test "whatever fails, in an edit or its recovery, it happens once or not at all" with scenarios {
  with_store(() => {
    _ = output_of("apply s", input: three_culverts)
    check_all_or_nothing("apply s", input: breach + "culvert new 1,2\n", reads: whole_state)
  })
}

test "whatever fails, a fill happens once or not at all" with scenarios {
  with_site(() => check_all_or_nothing("fill site 0.3", reads: site_state))
}

test "an edit whose log can't be saved says that it's in doubt, and can be sent again"
    with scenarios {
  with_store(() => {
    set_disk_fault(:error_after(each(0, 1)))
    result = run_command("apply s", input: breach)
    expect result.exit_code == 5 and result.stdout == ""
    expect result.stderr.contains("the edit may or may not be committed")

    set_disk_fault(:ok)
    _ = output_of("apply s", input: breach)
    power_loss()
    expect output_of("last s").starts_with("edit 1:")
      and output_of("cell s 1,3").contains("15 cells")
  })
}

test "an edit whose checkpoint fails is still committed, and the next one builds on it"
    with scenarios {
  with_store(() => {
    set_disk_fault(:error_after(each(2..6)))
    result = run_command("apply s", input: breach)
    expect result.exit_code == 0 and result.stdout.starts_with("edit 1:")
    expect result.stderr.contains("the edit is committed, but")

    set_disk_fault(:ok)
    expect output_of("apply s", input: "culvert west 1,3").contains("west at 1,3 drains 15 cells")
    power_loss()
    expect output_of("check s").starts_with("ok") and read_file_bytes("s/log") is none
  })
}

test "an edit whose report can't be printed says that it's committed" with scenarios {
  with_store(() => {
    write_file("breach", breach)
    process = start_command("apply s breach")
    process.close_output()
    expect process.wait_for_exit(1m) == 5
    expect process.stderr().starts_with("drainage: the edit is committed, but its report was lost")
    expect output_of("last s").starts_with("edit 1:")
  })
}

test "a fill finishes the edit in the log first, and fills the pit that it dug" with scenarios {
  with_store(() => {
    leave_in_log("set 1,1 11.5")
    expect output_of("sinks s").contains("1,1: 11.500 m, 0.500 m deep")
    expect output_of("fill s 0.5").starts_with("edit 2: 1 height changed")
    expect output_of("cell s 1,1").starts_with("1,1: 12.001 m") and read_file_bytes("s/log") is none
  })
}

test "a total reads through the log, and leaves that there" with scenarios {
  with_store(() => {
    _ = output_of("apply s", input: "culvert west 1,3")
    leave_in_log(breach + "culvert head 3,1")
    before = files_of("s")
    expect output_of("culverts s --total") == """
      head at 3,1 drains 3 cells (0.0300 ha)
      west at 1,3 drains 15 cells (0.1500 ha)
      through culverts: 15 cells (0.1500 ha)
      elsewhere: 5 cells (0.0500 ha)

      """

    expect files_of("s") == before
  })
}
