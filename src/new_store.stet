// Makes a store's folder. Its pages go under another name until everything else is on the disk.
import file_trees
import io
import ./catalog { Catalog }
import ./failures { Refused }
import ./folders { catalog_name, tiles_name, unfinished_name }
import ./new_pages { NewPages }
import ./page_file { PageFile }
import ./turns

// Makes a store, whose pages `write_pages` writes. A crash leaves a whole store or none.
pub fn create<E>(path: Path, contents: Catalog, write_pages: fn(edit NewPages) fails E) {
  // It never waits for a store's readers, since `write_pages` may be reading from one of them.
  claim before io.Folder.lock(_, _, _) { io.exists(folders.tiles_in(path)) returned false }

  folder = io.Folder.open_or_create(path)
  folders.refuse_if_store(path)
  _lock = turns.lock(path, folder, shared: false)
  folders.refuse_if_store(path)  // Another `create` may have finished while this one waited.
  names = folder.list_names()
  if names.has(unfinished_name) {
    discard_unfinished(folder)
  } else if not names.all(name => file_trees.is_unfinished(name)) {
    fail Refused { reason: "{folder.name} isn't empty" }
  }

  var pages =
    NewPages(PageFile { file: folder.open_to_write(unfinished_name), layout: contents.layout })
  write_pages(edit pages) catch e {
    discard_unfinished(folder)
    fail e
  }

  publish(folder, contents, pages)
}

fn publish(folder: io.Folder, contents: Catalog, pages: NewPages) {
  finished = Catalog { ..contents, page_checksums: pages.checksums }.fingerprinted()
  pages.file.write_stamp(finished)
  pages.file.sync()
  folder.save(catalog_name, catalog.encode(finished))
  folder.rename(unfinished_name, tiles_name)
}

// The pages go last, since they're what shows that the rest is a `create`'s to remove.
fn discard_unfinished(folder: io.Folder) {
  folder.remove(catalog_name)
  folder.remove(unfinished_name)
}
