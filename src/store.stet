// A store is a folder with a file of pages and a catalog.
import file_trees
import io
import ./catalog { Catalog }
import ./failures { Damaged, Refused }
import ./layout { Cell, TileId }
import ./page_file { PageFile }
import ./tile { Ground, Tile }

const tiles_name = "tiles"
const catalog_name = "catalog"

// An import writes its pages under this name. The store exists once they're renamed.
const unfinished_name = "tiles.unfinished"

// Makes a store, whose pages `fill` writes. A crash leaves a whole store or none.
pub fn create<E>(path: Path, contents: Catalog, fill: fn(PageFile) fails E) {
  folder = io.Folder.open_or_create(path)
  _lock = folder.lock()
  names = folder.list_names()
  if names.has(tiles_name) {
    fail Refused { reason: "{folder.name} already holds a store" }
  }

  if names.has(unfinished_name) {
    discard_unfinished(folder)
  } else if not names.all(name => file_trees.is_unfinished(name)) {
    fail Refused { reason: "{folder.name} isn't empty" }
  }

  pages = PageFile { file: folder.open_to_write(unfinished_name), layout: contents.layout }
  fill(pages) catch e {
    discard_unfinished(folder)
    fail e
  }

  pages.file.sync()
  folder.save(catalog_name, catalog.encode(contents))
  folder.rename(unfinished_name, tiles_name)
}

// The pages go last, since they're what shows that the rest is an import's to remove.
fn discard_unfinished(folder: io.Folder) {
  folder.remove(catalog_name)
  folder.remove(unfinished_name)
}

pub type Store { pub readonly catalog: Catalog, pages: PageFile }

pub fn open(path: Path) -> Store {
  refuse_unless_store(path)
  folder = io.Folder.open_to_read(path)
  contents = read_catalog(folder)
  Store {
    catalog: contents,
    pages: PageFile { file: folder.open(tiles_name), layout: contents.layout },
  }
}

fn refuse_unless_store(path: Path) {
  if not io.exists("{path}/{tiles_name}") {
    fail Refused { reason: "{path.display()} holds no store" }
  }
}

fn read_catalog(folder: io.Folder) -> Catalog {
  saved = folder.read(catalog_name) catch io.Error { reason: :missing, .. } {
    fail Damaged { reason: "the catalog is missing" }
  }

  catalog.decode(saved) else fail Damaged { reason: "the catalog fails its checksum" }
}

pub fn Store.tile(self, id: TileId) -> Tile { @pages.read(id) }

pub fn Store.ground(self, cell: Cell) -> Ground { @tile(@catalog.layout.tile_of(cell)).at(cell) }

// Passes on each row of cells, from the north. It holds one row of tiles at a time.
pub fn Store.each_row<E>(self, handle: fn([Ground]) fails E) {
  across = @catalog.layout.tiles_across()
  var cells = List<Ground>()
  for band in 0..@catalog.layout.tiles_down() {
    tiles = List.filled_by(across, index => @tile(band * across + index))
    for row in 0..tiles[0].extent.rows {
      cells.clear()
      for tile in tiles {
        cells.extend(tile.cells[row * tile.extent.columns..(row + 1) * tile.extent.columns])
      }

      handle(cells)
    }
  }
}
