// Exports one value for each cell of a store, as an Esri ASCII grid.
import io
import ./ascii_grid { Header }
import ./bands
import ./catalog { Catalog }
import ./meters
import ./store { Store, consult }
import ./tile { Ground }

pub type Layer = heights | directions | areas

// This is the one reader that keeps the store while it prints, so that the grid needn't fit in
// memory. If that would hold up an edit that's already waiting, it prints afterward like the
// others.
pub fn export(path: Path, layer: Layer) {
  if consult(path, store => layer.print_or_hold_back(store)) is some(grid) {
    io.with_stdout(print => print(grid))
  }
}

// Returns the grid if it's still to be printed.
fn Layer.print_or_hold_back(self, store: Store) -> List<u8>? {
  if store.turn.try_to_linger() {
    io.with_stdout(print => @write(store, print))
    return none
  }

  var grid = List<u8>()
  @write(store, piece => grid.extend(piece))
  grid
}

fn Layer.write<E>(self, store: Store, print: fn([u8]) fails E) {
  Catalog { layout, placement, .. } = store.catalog
  print(Header { columns: layout.columns, rows: layout.rows, placement }.text())
  bands.each_row(store, cells => print(cells.map(ground => @text_of(ground)).join(" ") + "\n"))
}

fn Layer.text_of(self, ground: Ground) -> Text {
  match self {
    :heights => meters.text(ground.height)
    :directions => "{ground.direction.code}"
    :areas => "{ground.area}"
  }
}
