// Stores whose `tiles` has another hard link. linking.tests tries random sets of them.
import file_details
import io
import server/scenarios { CommandResult, main_host, run_command }
import ./harness { failure, files_of, leave_in_log, output_of }
import ./samples { ditch, ditch_report, with_two_culverts }

// Does what `cp -al s trial` does.
fn link_trial() {
  main_host().run_function(() => {
    io.make_folders("trial")
    for name in io.list_names("s") { file_details.make_hard_link("s/{name}", "trial/{name}") }
  })
}

fn linked(folder: Str) -> CommandResult {
  failure(1, "{folder}/tiles is hard-linked to another file, so an edit needs a real copy")
}

test "neither a store nor its linked copy takes an edit until the link is gone" with scenarios {
  with_two_culverts(() => {
    link_trial()
    before = files_of("s")
    for folder in ["trial", "s"] {
      expect run_command("apply {folder}", input: ditch) == linked(folder)
      expect run_command("fill {folder} 0") == linked(folder)
      expect files_of("s") == before and files_of("trial") == before
      expect output_of("check {folder}") == "ok: 20 cells (0.2000 ha) in 2 sinks\n"
    }

    main_host().run_function(() => io.remove_tree("trial"))
    expect output_of("apply s", input: ditch) == ditch_report
  })
}

test "a linked store's leftover log is read, but isn't finished" with scenarios {
  with_two_culverts(() => {
    leave_in_log(ditch)
    link_trial()
    before = files_of("s")
    folder = each("s", "trial")
    expect run_command(each("apply {folder}", "fill {folder} 0")) == linked(folder)
    expect files_of("s") == before and files_of("trial") == before
    expect output_of("last {folder}") == ditch_report
  })
}
