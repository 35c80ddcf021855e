// Reads a store's catalog and log, and sees that they and its tiles belong together. Files that are
// mixed up with another store's, or another version's, are damage.
import io
import ./catalog { Catalog }
import ./failures { Damaged }
import ./folders { catalog_name, log_name }
import ./formats
import ./layout { TileId }
import ./page_file { PageFile }
import ./redo

pub fn read_catalog(folder: io.Folder) -> Catalog {
  claim if succeeds {
    any io.Folder.read(_, name, _) returned saved {
      name == catalog_name and catalog.decode(saved) is some(found) and identical(found, result)
    }
  }

  saved = folder.read(catalog_name) catch io.Error { reason: :missing, .. } {
    fail Damaged { reason: "the catalog is missing" }
  }

  catalog.decode(saved) else fail Damaged { reason: "the catalog fails its checksum" }
}

// Returns the edit that a crash left in the log, if there is one.
pub fn read_log(folder: io.Folder, saved: Catalog) -> redo.Record? {
  // Only a missing log counts as no edit, and one that's there has to be sound.
  claim if succeeds {
    match result {
      none => io.Folder.read(path: log_name) failed io.Error { reason: :missing, .. }
      some(record) => record.belongs_with(saved) and any io.Folder.read(_, name, _) returned log {
        name == log_name and redo.decode(log) is some(found) and identical(found, record)
      }
    }
  }

  log = folder.read(log_name) catch io.Error { reason: :missing, .. } { return none }

  // A log appears whole or not at all, so a bad one is damage, and never an edit to forget.
  record = redo.decode(log) else fail Damaged { reason: "the log fails its checksum" }
  if not record.belongs_with(saved) {
    fail Damaged { reason: "the log is out of step with the catalog" }
  }

  record
}

pub spec fn found_catalog(contents: Catalog) -> Bool {
  any read_catalog returned found { identical(found, contents) }
}

pub spec fn found_log(record: redo.Record) -> Bool {
  any read_log returned some(found) { identical(found, record) }
}

const out_of_step = "the tiles are out of step with the catalog"

// The tiles have to be those of the saved catalog, or of the logged edit that follows it.
pub fn check_tiles(pages: PageFile, saved: Catalog, record: redo.Record?) {
  stamp = pages.stamp()
  if stamp is none {
    // A checkpoint may have torn it, and will write it again.
    if record is none {
      fail Damaged { reason: "the tiles' stamp fails its checksum" }
    }
  } else if stamp != formats.stamp(saved)
      and stamp != record.map(logged => formats.stamp(logged.catalog)) {
    fail Damaged { reason: out_of_step }
  }

  if record is some(logged) and (stamp is none or formats.needs_page_comparison(saved)) {
    compare_pages(pages, logged.catalog, logged.pages)
  }
}

// Each page that the log doesn't replace has to end in the checksum that the catalog lists. This
// takes a read for each tile, so it's only for a stamp that's torn, or has just an edit's number.
pub fn compare_pages(pages: PageFile, contents: Catalog, logged: Map<TileId, List<u8>>) {
  for id, listed in contents.page_checksums {
    if not logged.has(id) and pages.read_checksum(id) != listed {
      fail Damaged { reason: out_of_step }
    }
  }
}
