// Which folders hold a store, and what a command does if its folder changes while it waits.
import file_details
import io
import server/scenarios {
  check_concurrent, main_host, read_file, remove_file, run_command, write_file,
}
import ./harness {
  copy_store, damaged, every_command, every_file, expect_every_command_refuses, failure,
  leave_in_log, output_of, readers, run_after_waiting, saved, with_tool,
}
import ./samples { ditch, ditch_report, header, with_two_culverts }

test "a store that has lost its tiles is damaged, until they're put back" with scenarios {
  with_two_culverts(() => {
    tiles = saved("tiles")
    remove_file("s/tiles")
    expect_every_command_refuses("s", "the tiles are missing")
    write_file("s/tiles", tiles)
    expect output_of("check s") == "ok: 20 cells (0.2000 ha) in 2 sinks\n"
  })
}

test "any catalog with no tiles is damage, unless a create left it" with scenarios {
  with_tool(() => {
    write_file("site/catalog", "all that is left\n")
    expect run_command("check site") == damaged("the tiles are missing")
    expect run_command("create site valleys.asc") == failure(1, "site isn't empty")
    write_file("site/tiles.unfinished", "unfinished\n")
    expect run_command("check site") == failure(1, "site holds no store")
  })
}

test "whichever files a folder has, it's a store, a damaged one or none" with scenarios {
  with_two_culverts(() => {
    write_file("steps", ditch)
    if each(false, true) { leave_in_log("set 1,1 11.5") }
    (has_tiles, has_catalog, is_unfinished) =
      (each(false, true), each(false, true), each(false, true))
    if not has_tiles { remove_file("s/tiles") }
    if not has_catalog { remove_file("s/catalog") }
    if is_unfinished { write_file("s/tiles.unfinished", "") }

    exit_code = match (has_tiles, has_catalog, is_unfinished) {
      (true, true, _) => 0
      (true, false, _) | (false, true, false) => 3
      (false, true, true) | (false, false, _) => 1
    }

    before = every_file()
    for command in every_command("s") {
      expect run_command(command).exit_code == exit_code
      if exit_code != 0 { expect every_file() == before }
    }
  })
}

test "a folder that's named catalog isn't a store's" with scenarios {
  with_tool(() => {
    write_file("papers/catalog/spring", "mine")
    expect run_command("check papers") == failure(1, "papers holds no store")
    expect run_command("check valleys.asc") == failure(1, "valleys.asc holds no store")
  })
}

test "every reader works on a read-only copy" with scenarios {
  with_two_culverts(() => {
    command = each(readers("s"))
    answer = output_of(command)
    main_host().run_function(() => {
      for name in ["tiles", "catalog"] { file_details.chmod("s/{name}", 0o444) }
      file_details.chmod("s", 0o555)
    })

    expect output_of(command) == answer
  })
}

test "a command that overlaps a create never finds damage" with scenarios {
  with_tool(() => {
    for name in ["catalog", "tiles.unfinished"] { write_file("s/{name}", "unfinished") }
    write_file("short.asc", header)
    create = each("create s valleys.asc", "create s short.asc")
    (first, second) = each((create, "check s"), ("check s", create))
    check_concurrent(first, second, reads: ["check s"])
  })
}

test "tiles that are lost while a command waits are damage too" with scenarios {
  with_two_culverts(() => {
    write_file("steps", ditch)
    expect run_after_waiting(each(every_command("s")), () => io.remove("s/tiles"))
      == damaged("the tiles are missing")
  })
}

const moved = "s was moved, deleted or replaced while this command waited for it"

test "an edit that was waiting goes neither to the old folder nor to its backup" with scenarios {
  with_two_culverts(() => {
    write_file("steps", ditch)
    copy_store(from: "s", to: "backup")
    is_deleted = each(false, true)
    result = run_after_waiting("apply s steps", () => {
      if is_deleted { io.remove_tree("s") } else { io.rename("s", "old") }
      copy_store(from: "backup", to: "s")
    })

    expect result == failure(1, moved)
    expect output_of("last s").starts_with("edit 1:")
    expect is_deleted or output_of("last old").starts_with("edit 1:")
    expect output_of("apply s steps") == ditch_report
  })
}

// What may be at a store's path once its folder has gone.
type Successor = nothing | backup | link_to_backup | broken_link | empty_folder | plain_file

fn Successor.take_over(self) {
  match self {
    :nothing => {}
    :backup => copy_store(from: "backup", to: "s")
    :link_to_backup => file_details.make_symlink("backup", "s")
    :broken_link => file_details.make_symlink("nowhere", "s")
    :empty_folder => io.make_folders("s")
    :plain_file => io.save("s", "notes")
  }
}

test "no command goes on with a folder that left its path while it waited" with scenarios {
  with_two_culverts(() => {
    write_file("steps", ditch)
    copy_store(from: "s", to: "backup")
    leave_in_log("set 1,1 11.5")
    var before = every_file()
    result = run_after_waiting(each(every_command("s")), () => {
      if each(false, true) { io.remove_tree("s") } else { io.rename("s", "old") }
      each(Successor.all).take_over()
      before = every_file()
    })

    expect result == failure(1, moved) and every_file() == before
  })
}

test "a create that was waiting makes no store in a folder that was moved aside" with scenarios {
  with_tool(() => {
    write_file("s/tiles.unfinished", "")
    result = run_after_waiting("create s valleys.asc", () => io.rename("s", "old"))
    expect result == failure(1, moved) and read_file("old/tiles") is none
  })
}

test "a command goes on if its folder is back in place when its turn comes" with scenarios {
  with_two_culverts(() => {
    write_file("steps", ditch)
    result = run_after_waiting(each(every_command("s")), () => {
      io.rename("s", "old")
      io.rename("old", "s")
    })

    expect result.exit_code == 0 and result.stderr == ""
  })
}
