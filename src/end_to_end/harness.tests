// Runs the real main on a simulated machine, and gets at a store's files there. Each other file in
// this folder, apart from samples.tests, has the tests of one subject.
import io
import server/scenarios {
  CommandResult, main_host, read_file_bytes, run_command, set_disk_fault, start_command, write_file,
}
import /src/catalog { Catalog }
import /src/main
import ./samples { valleys }

pub fn with_tool(scene: fn()) {
  scenarios.run(main.main, autostart: false, files: [("valleys.asc", valleys)], scene)
}

pub fn output_of(command: Str, input: Str = "") -> Text {
  result = run_command(command, input: input)
  expect result.exit_code == 0 and result.stderr == ""
  result.stdout
}

pub fn failure(exit_code: Int, message: Str) -> CommandResult {
  CommandResult { exit_code, stderr: "drainage: {message}\n" }
}

pub fn damaged(reason: Str) -> CommandResult { failure(3, "the store is damaged: {reason}") }

// Two kinds of damage that several subjects meet.
pub const stale = "tile 2 isn't the copy that was last written"
pub const mixed = "the tiles are out of step with the catalog"

// Every command that only reads a store.
pub fn readers(folder: Str) -> List<Text> {
  [
    "check {folder}",
    "culverts {folder}",
    "culverts {folder} --total",
    "last {folder}",
    "cell {folder} 1,3",
    "sinks {folder}",
    "export {folder} heights",
    "export {folder} areas",
  ]
}

// Every command that opens a store. `apply` takes its steps from the file "steps".
pub fn every_command(folder: Str) -> List<Text> {
  readers(folder) + ["apply {folder} steps", "fill {folder} 1"]
}

// Between them, these print all that the store "s" holds.
pub const whole_state: List<Text> = [
  "export s heights", "export s areas", "check s", "last s", "culverts s",
]

pub fn expect_every_command_refuses(folder: Str, reason: Str) {
  before = files_of(folder)
  write_file("steps", "remove west")
  for command in every_command(folder) {
    expect run_command(command) == damaged(reason)
    expect files_of(folder) == before
  }
}

// Commits an edit whose checkpoint fails, so that it stays in the log.
pub fn leave_in_log(steps: Str) {
  set_disk_fault(:error_after(2))
  expect run_command("apply s", input: steps).exit_code == 0
  set_disk_fault(:ok)
  expect read_file_bytes("s/log") is not none
}

// Starts a command while "s" is locked, does `meanwhile` as it waits, and then lets it go on.
pub fn run_after_waiting(command: Str, meanwhile: fn()) -> CommandResult {
  process = main_host().run_function(() => {
    _lock = io.lock("s/")
    waiting = start_command(command)
    expect waiting.wait_for_exit(1s) is none
    meanwhile()
    waiting
  })

  exit_code = process.wait_for_exit(1m) else panic("the command never got its turn")
  CommandResult { exit_code, stdout: process.stdout(), stderr: process.stderr() }
}

// Returns a file of the store "s".
pub fn saved(name: Str) -> List<u8> {
  read_file_bytes("s/{name}") else panic("the store has no {name}")
}

// This goes through io, since `read_file_bytes` finds a linked file under only one of its names.
pub fn files_of(folder: Str) -> List<List<u8>?> {
  main_host().run_function(() => ["tiles", "catalog", "log"].map(name => {
    path: Path = "./{folder}/{name}"
    if io.exists(path) { some(io.read(path)) } else { none }
  }))
}

// The fake disk lists a removed file for a while, under a name that begins with a zero byte.
pub fn every_file() -> Map<Text, List<u8>> {
  var files = main_host().edit_disk(disk => disk.files)
  files.retain((name, _) => not name.starts_with("\u{0}"))
  files
}

pub fn copy_file(name: Str, from: Str, to: Str) {
  write_file("{to}/{name}", read_file_bytes("{from}/{name}") else panic("{from} has no {name}"))
}

pub fn copy_store(from: Str, to: Str) {
  for name in ["tiles", "catalog"] { copy_file(name, from, to) }
}

// Changes the catalog of the store "s" as a bug might, and gives it a good checksum.
pub fn change_catalog(change: fn(edit Catalog)) {
  var contents = catalog.decode(saved("catalog")) else panic("the catalog is damaged")
  change(edit contents)
  write_file("s/catalog", catalog.encode(contents))
}
