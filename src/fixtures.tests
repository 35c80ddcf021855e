// Helpers for tests that call the engine directly. They make and edit stores, compare them with a
// model, and rewrite their files in an earlier format.
import ./ascii_grid { Origin, Placement }
import ./bands
import ./catalog { Catalog }
import ./editing
import ./grid { Grid }
import ./layout { Extent, Layout }
import ./model { Model }
import ./new_store
import ./page_file
import ./script
import ./slope { Height }
import ./store
import ./survey
import ./tile { Ground }

pub fn empty_catalog(layout: Layout) -> Catalog {
  origin = Origin { value: 0.0, is_center: false }
  Catalog { layout, placement: Placement { x: origin, y: origin, cell_size: 1.0 } }
}

pub fn create_store(path: Path, terrain: Model, tile_side: Int) {
  layout = Layout { columns: terrain.columns, rows: terrain.rows, tile_side }
  var rest = terrain.heights[..]
  new_store.create(path, empty_catalog(layout), (edit pages) => survey.build(edit pages, () => {
    row = rest[..layout.columns].map(height => Height(height))
    rest = rest[layout.columns..]
    row
  }))
}

pub fn apply_steps(path: Path, steps: Str) -> editing.Outcome {
  editing.apply(path, :steps(script.parse(steps)))
}

pub fn grid_of(terrain: Model) -> Grid<Height> {
  extent = Extent { left: 0, top: 0, columns: terrain.columns, rows: terrain.rows }
  Grid { extent, values: terrain.heights.map(height => Height(height)) }
}

pub fn expect_agreement(path: Path, terrain: Model) {
  var cells = List<Ground>()
  bands.each_row(store.open(path), row => cells.extend(row))
  expect cells.map(ground => Int(ground.height)) == terrain.heights
  expect cells.map(ground => Int(ground.direction.code)) == terrain.codes()
  expect cells.map(ground => ground.area) == terrain.areas()
  expect cells.filter(ground => ground.direction == :sink).sum(ground => ground.area) == cells.size
}

// Returns a store's tiles and catalog as the program saved them before it had fingerprints.
pub fn as_pre_fingerprint(tiles: [u8], saved: [u8]) -> (List<u8>, List<u8>) {
  var contents = catalog.decode(saved) else panic("the catalog is damaged")
  contents.fingerprint = none
  (concat([page_file.stamp_of(contents), tiles[page_file.stamp_size..]]), catalog.encode(contents))
}
