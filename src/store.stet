// Opens a store, and reads its tiles. A store is a folder with a file of pages, a catalog and,
// during an edit, a redo log.
part commit

import file_details
import io
import system
import ./catalog { Catalog }
import ./checksum
import ./failures { InDoubt, Refused }
import ./folders { catalog_name, log_name, tiles_name }
import ./formats
import ./layout { Cell, TileId }
import ./matching { found_catalog, found_log, read_log }
import ./page
import ./page_file { PageFile }
import ./redo
import ./rules { Terrain }
import ./tile { Ground, Tile }
import ./turns { Turn }

// A store as of its last committed edit. Nobody can edit it while this is open. `logged` has
// the pages of an edit that's committed, but may not have reached `pages`.
pub type Store {
  pub readonly catalog: Catalog,
  pages: PageFile,
  logged: Map<TileId, List<u8>>,
  pub readonly turn: Turn,
}
  claim @pages.layout == @catalog.layout

// A store's files, which have been seen to belong together. `saved` is the catalog from its own
// file.
data Files { folder: io.Folder, turn: Turn, saved: Catalog, pages: PageFile, log: redo.Record? }

// How readers and edits both begin. The steps in which they differ are passed in, so that a reader
// can claim that it has no way to write.
fn open_files<E>(
  path: Path,
  open_folder: fn(Path) -> io.Folder fails E,
  take_turn: fn(Path, io.Folder) -> Turn fails E,
  open_tiles: fn(io.Folder) -> io.File fails E,
) -> Files {
  folders.refuse_unless_store(path)
  folder = open_folder(path)
  turn = take_turn(path, folder)
  folders.require_tiles(path)
  saved = matching.read_catalog(folder)
  pages = PageFile { file: open_tiles(folder), layout: saved.layout }
  log = read_log(folder, saved)
  matching.check_tiles(pages, saved, log)
  Files { folder, turn, saved, pages, log }
}

// This writes nothing, even after a crash, so it works on a full disk or a read-only copy.
pub fn open(path: Path) -> Store {
  claim never uses files except [files.read, io.Folder.lock, system.Disk.lock, io.Folder.sync]

  // If there's a log, a reader sees the whole of its edit.
  claim if succeeds {
    any read_log returned found {
      match found {
        some(record) =>
          identical(result.catalog, record.catalog) and identical(result.logged, record.pages)
        none => found_catalog(result.catalog) and result.logged.is_empty()
      }
    }
  }

  Files { folder, turn, saved, pages, log } =
    open_files(path, io.Folder.open_to_read, turns.to_read, opened => opened.open(tiles_name))
  record = log else return Store { catalog: saved, pages, logged: Map(), turn }

  // The log's writer may have been killed before it made the log's name durable.
  folder.sync()
  Store { catalog: record.catalog, pages, logged: record.pages, turn }
}

// Opens the store, works out an answer from it, and closes it again. Commands print the answer only
// after that, since a slow reader of their output would otherwise hold up an edit.
pub fn consult<T: Owned, E>(path: Path, answer: fn(Store) -> T fails E) -> T { answer(open(path)) }

// Whether every tile that has been read so far is the one in `terrain`. A proof can't see the
// files, so this is the condition of each claim about what a store holds.
pub spec fn reads_match(terrain: Terrain) -> Bool {
  every Store.tile(_, id) returned tile { terrain.tiles.get(id) == tile }
}

pub fn Store.tile(self, id: TileId) -> Tile {
  claim if succeeds { result.extent == @catalog.layout.extent_of(id) }

  // The tile comes from a page with a good checksum, which is the one that the catalog lists.
  claim if succeeds {
    any Store.page(_, asked) returned saved {
      asked == id and page.spells(saved, id, result) and formats.is_latest(@catalog, id, saved)
    }
  }

  latest = formats.listed_checksum(@catalog, id)
  page_file.decode(@catalog.layout, id, @page(id), latest)
}

fn Store.page(self, id: TileId) -> List<u8> {
  claim if succeeds {
    match @logged.get(id) {
      some(saved) => result == saved
      none => any PageFile.read(_, asked) returned saved { asked == id and saved == result }
    }
  }

  @logged.get(id) else @pages.read(id)
}

// Takes each page's word for its checksum.
pub fn Store.read_page_checksums(self) -> List<u32> {
  List.filled_by(@catalog.layout.tile_count(), id => checksum.stored_in(@page(id)))
}

pub fn Store.ground(self, cell: Cell) -> Ground { @tile(@catalog.layout.tile_of(cell)).at(cell) }
