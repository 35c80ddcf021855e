// The command that drives the engine. It reads the arguments, prints the answers and chooses the
// exit code.
import cli
import io
import system
import ./ascii_grid { Header }
import ./audit
import ./catalog { Catalog }
import ./catchment
import ./depths { Depth }
import ./editing { Request }
import ./failures { Damaged, InDoubt, Refused, ReportLost }
import ./layers { Layer }
import ./layout { Cell, Layout, TileSide }
import ./meters
import ./new_pages
import ./new_store
import ./report
import ./script
import ./sinks
import ./store { Store, consult }
import ./survey
import ./turns

// Keeps a terrain's downhill directions and upstream areas current as its ground changes.
type Command =
  // make a store from an Esri ASCII grid
  | create(store: cli.File, grid: cli.File?, CreateOptions)
  // commit an edit, and report what it did
  | apply(store: cli.File, steps: cli.File?)
  // fill the sinks that are at most DEPTH meters deep
  | fill(store: cli.File, depth: FillDepth)
  // print the last edit's report again
  | last(store: cli.File)
  // list the land that each culvert drains (--total for all)
  | culverts(store: cli.File, CulvertsOptions)
  // list the sinks, with their depths and the land that they drain
  | sinks(store: cli.File, SinksOptions)
  // show the cell at COLUMN,ROW
  | cell(store: cli.File, cell: Cell)
  // print heights, directions or areas as a grid
  | export(store: cli.File, layer: Layer)
  // check every checksum, direction and total
  | check(store: cli.File)

data CreateOptions {
  tile: TileSide = 64,  // make each tile N cells wide and high
}

data FillDepth { millimeters: Depth }

FillDepth is Shown, FromText {
  misfit = "has to be in meters, from 0 to 1000000"

  fn text(self) -> Text { meters.text(@millimeters) }

  fn read(text: Str) -> FillDepth? {
    number = try text.to_float()
    if number < 0.0 { return none }  // This comes first, since -0.0004 would round to 0.
    FillDepth { millimeters: try Depth.of(try meters.parse(text)) }
  }
}

data CulvertsOptions {
  total: Bool,  // also print how much land drains through any of them, and how much doesn't
}

data SinksOptions {
  min: Int = 1,  // list only those that drain at least N cells
}

Command is cli.Cli

// Only these two change a store, and each claims that it leaves it right.
claim never uses new_store.create except [create]
claim never uses store.Editor.commit except [editing.apply]

// A reader has the store only inside `consult`, so none keeps it by mistake while it prints.
claim never uses store.open except [consult]

// No lock is taken without seeing that the folder is still the one at its path.
claim never uses io.Folder.lock except [turns.lock]

// Nothing goes round the store to write a file.
claim never uses files except [
  files.read,
  system.Disk.lock,
  new_store.create,
  new_pages.NewPages.write,
  store.open,
  store.open_to_edit,
  store.Editor.commit,
]

fn create(path: Path, grid: Path?, tile_side: TileSide) {
  // A new store is right.
  claim before new_store.publish(_, contents, pages) {
    if pages.reads_agree { contents.is_right_with(pages.written) }
  }

  claim if succeeds { new_store.publish returned _ }

  // No store is begun with cells under a centimeter wide, which is how degrees read as meters.
  claim before new_store.create(_, contents, _) { contents.placement.cell_size >= 0.01 }

  var reader = ascii_grid.Reader(io.reader_or_stdin(grid))
  Header { columns, rows, placement } = reader.header
  layout = Layout { columns, rows, tile_side }
  new_store.create(path, Catalog { layout, placement }, (edit pages) => {
    survey.build(edit pages, () => reader.read_row())
    reader.finish()
  })
}

fn apply(path: Path, steps: Path?) {
  // The input is read before the store is locked, since it may be piped from a reader of the store.
  claim before io.Folder.lock(_, _, _) { io.Reader.read_all returned _ }
  claim before turns.to_edit(_, _) { io.Reader.read_all returned _ }

  edit_and_report(path, :steps(script.parse(io.reader_or_stdin(steps).read_all())))
}

fn edit_and_report(path: Path, request: Request) {
  match editing.apply(path, request) {
    :unchanged(contents) => io.write_stdout(report.unchanged(contents))
    :committed(contents, checkpoint_error) => {
      if checkpoint_error is some(error) {
        warn("the edit is committed, but its checkpoint failed: {error.unquoted()}")
      }

      io.write_stdout(report.last_edit(contents)) catch cause { fail ReportLost { cause } }
    }
  }
}

fn show<E>(path: Path, describe: fn(Store) -> Text fails E) {
  io.write_stdout(consult(path, describe))
}

// The list and its total come from one opening of the store, so no edit can come between them.
fn show_culverts_with_total(path: Path) {
  claim store.open.calls.size <= 1
  claim before report.all_culverts(contents) {
    any catchment.measure(store) returned _ { identical(store.catalog, contents) }
  }

  // It writes no file.
  claim never uses files except [files.read, io.Folder.lock, system.Disk.lock, io.Folder.sync]

  show(path, store => {
    totals = catchment.measure(store)
    report.all_culverts(store.catalog) + report.totals(totals, store.catalog.placement)
  })
}

// This prints a line at a time, since there can be millions.
fn show_sinks(path: Path, min_area: Int) {
  (found, placement) =
    consult(path, store => (sinks.list(store, min_area), store.catalog.placement))
  io.with_stdout(print => for sink in found { print(report.sink(sink, placement)) })
}

fn describe_cell(store: Store, cell: Cell) -> Text {
  if store.catalog.layout.refusal(cell) is some(reason) { fail Refused { reason } }
  report.cell(cell, store.ground(cell), store.catalog.placement)
}

fn check(store: Store) -> Text { report.checked(audit.check(store), store.catalog.placement) }

fn run(command: Command) {
  match command {
    :create(folder, grid, options) => create(folder.path(), grid?.path(), options.tile)
    :apply(folder, steps) => apply(folder.path(), steps?.path())
    :fill(folder, depth) => edit_and_report(folder.path(), :fill(depth.millimeters))
    :last(folder) => show(folder.path(), store => report.last_edit(store.catalog))
    :culverts(folder, options) if options.total => show_culverts_with_total(folder.path())
    :culverts(folder, _) => show(folder.path(), store => report.all_culverts(store.catalog))
    :sinks(folder, options) => show_sinks(folder.path(), options.min)
    :cell(folder, cell) => show(folder.path(), store => describe_cell(store, cell))
    :export(folder, layer) => layers.export(folder.path(), layer)
    :check(folder) => show(folder.path(), check)
  }
}

// Exit code 2 is for a wrong command line.
table Exit   | code: u8 {
  refused    | 1
  damaged    | 3
  file_error | 4
  unreported | 5
}

fn warn(message: Str) { Log.line("drainage: {system.unquoted_line(message)}") }

fn stop(exit: Exit, message: Str) -> u8 {
  warn(message)
  exit.code
}

fn main() -> u8 {
  command = cli.read<Command>("drainage") catch e { return cli.report(e) }
  run(command) catch failure {
    return match failure {
      Refused(refused) => stop(:refused, refused.reason)
      Damaged(damaged) => stop(:damaged, "the store is damaged: {damaged.reason}")
      io.Error(error) => stop(:file_error, error.unquoted())
      InDoubt(doubt) =>
        stop(:unreported, "the edit may or may not be committed: {doubt.cause.unquoted()}")
      ReportLost(lost) =>
        stop(:unreported, "the edit is committed, but its report was lost: {lost.cause.unquoted()}")
    }
  }

  0
}
