// Commits an edit, and finishes one that a crash interrupted. It's a part of store.stet, so that no
// other module can get at an open store's file of pages.
//
// An edit is committed when its log is saved. A checkpoint then copies the log into the other two
// files, and removes it. If a crash leaves the log behind, readers look there first, and the next
// editor makes the checkpoint again.
part of store

// The right to commit one edit. Everyone else waits until it's dropped.
pub type Editor { pub readonly store: Store, folder: io.Folder }

// Finishes any edit that a crash left in the log.
pub fn open_to_edit(path: Path) -> Editor {
  claim before io.File.write_at(_, _, _) { io.Folder.save(path: log_name) returned _ }

  // Not even recovery writes to tiles that another folder has too.
  claim before save_log(_, _) { has_seen_one_link() }

  // Recovery is a checkpoint of the record that it found, and no edit begins until that's done.
  claim before checkpoint(_, _, record) { is_logged(record) and found_log(record) }
  claim never uses files except [
    files.read,
    io.Folder.open_to_edit,
    io.Folder.open_to_write,
    io.Folder.lock,
    system.Disk.lock,
    save_log,
    checkpoint,
  ]
  claim if succeeds {
    any read_log returned found {
      match found {
        some(record) => checkpoint returned _ and identical(result.store.catalog, record.catalog)
        none => found_catalog(result.store.catalog)
      }
    }
  }

  Files { folder, turn, saved, pages, log } =
    open_files(path, io.Folder.open_to_edit, turns.to_edit, open_tiles_to_write)
  var current = saved
  if log is some(record) {
    // If this log's own sync failed, only a new copy is sure to be on the disk.
    save_log(folder, record)
    checkpoint(folder, pages, record)
    current = record.catalog
  } else if formats.needs_page_comparison(current) {
    matching.compare_pages(pages, current, Map())
  }

  Editor { store: Store { catalog: current, pages, logged: Map(), turn }, folder }
}

// Commits the next catalog along with the tiles that changed. A failed checkpoint doesn't undo
// that, so its error is returned, and isn't a failure.
pub fn Editor.commit(take self, take next: Catalog, tiles: Map<TileId, Tile>) -> io.Error? {
  require next.edits == @store.catalog.edits + 1 and next.layout == @store.catalog.layout

  // The log holds just this edit, and the checkpoint is made from the record that's in it.
  claim before save_log(_, record) { record.holds(next, tiles) and record.follows(@store.catalog) }

  claim before save_log(_, _) { has_seen_one_link() }
  claim before checkpoint(_, _, record) { is_logged(record) }
  claim if succeeds and result is none { checkpoint returned _ }
  claim never uses files except [file_details.metadata_of, save_log, checkpoint]

  // No page is overwritten, and no success is reported, until the log is on the disk.
  claim before io.File.write_at(_, _, _) { io.Folder.save(path: log_name) returned _ }
  claim if succeeds { io.Folder.save(path: log_name) returned _ }

  record = redo.Record(@store.catalog, next, tiles)
  refuse_if_linked(@store.pages.file)  // A backup may have linked it during a long edit.
  save_log(@folder, record) catch cause { fail InDoubt { cause } }
  checkpoint(@folder, @store.pages, record) catch error { return error }
  none
}

fn open_tiles_to_write(folder: io.Folder) -> io.File {
  tiles = folder.open_to_write(tiles_name, create: false)
  refuse_if_linked(tiles)
  tiles
}

// Pages are written in place, so every other name for their file would get them too, with no
// catalog to match. The catalog and the log are only ever replaced, so they may have links.
fn refuse_if_linked(tiles: io.File) {
  if file_details.metadata_of(tiles).links > 1 {
    fail Refused {
      reason: "{tiles.name} is hard-linked to another file, so an edit needs a real copy",
    }
  }
}

spec fn has_seen_one_link() -> Bool {
  last file_details.metadata_of<io.File>(_) returned found and found.links <= 1
}

spec fn is_logged(record: redo.Record) -> Bool {
  last save_log(_, saved) returned _ and identical(saved, record)
}

fn save_log(folder: io.Folder, record: redo.Record) {
  claim if succeeds {
    any io.Folder.save(_, name, saved, _, is_durable) returned _ {
      name == log_name and redo.spells(saved, record) and is_durable
    }
  }

  folder.save(log_name, redo.encode(record))
}

fn checkpoint(folder: io.Folder, pages: PageFile, record: redo.Record) {
  proved require pages.layout == record.catalog.layout

  // It writes nothing but what the record has, and reads nothing, so it has no total to add to.
  claim before io.File.write_at(_, at, data) { record.has_write(at, data) }
  claim never uses files except [io.File.write_at, io.File.sync, io.Folder.save, io.Folder.remove]

  // No page is written until the stamp is on the disk, so the old stamp never covers a new page.
  claim before io.File.sync(_) { has_written(0, page_file.stamp_of(record.catalog)) }
  claim before io.File.write_at(_, at, _) { at == 0 or io.File.sync returned _ }

  // The log stays until every page is written and synced, and the catalog is saved.
  claim before io.File.write_at(_, _, _) { io.Folder.remove never called }
  claim before io.Folder.remove(_, _, _) {
    every id, saved in record.pages {
      id < pages.layout.tile_count() and has_written(page_file.start_of(pages.layout, id), saved)
    }
  }

  claim before io.Folder.remove(_, _, _) {
    io.File.write_at never failed and after io.File.write_at returned _ { io.File.sync returned _ }
  }

  claim before io.Folder.remove(_, name, _) {
    name == log_name and io.File.sync returned _ and io.Folder.save(path: catalog_name) returned _
  }

  claim before io.Folder.save(_, name, saved, _, is_durable) {
    name == catalog_name and catalog.spells(saved, record.catalog) and is_durable
  }

  claim if succeeds { io.Folder.remove(path: log_name) returned _ }

  pages.write_stamp(record.catalog)
  pages.sync()

  for id, encoded in record.pages { pages.write(id, encoded) }

  pages.sync()
  folder.save(catalog_name, catalog.encode(record.catalog))
  folder.remove(log_name)
}

spec fn has_written(start: Int, saved: [u8]) -> Bool {
  any io.File.write_at(_, at, data) returned _ { at == start and data == saved }
}
