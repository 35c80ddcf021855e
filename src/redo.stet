// The redo log's record of one edit.
//
// It holds the pages and the catalog as the edit leaves them, and never an amount to add or
// subtract. So replaying it gives the same store whether none, some or all of it was applied
// before, and it mends a page that a power cut tore.
import bytes { Bytes }
import ./catalog { Catalog }
import ./checksum
import ./formats
import ./layout { TileId }
import ./page
import ./page_file
import ./tile { Tile }

// `previous` is the catalog that the edit began with. The earliest logs have none.
pub data Record { catalog: Catalog, pages: Map<TileId, List<u8>>, previous: Catalog? = none }

pub Record is Bytes { is_saved = true }

// Returns the record of an edit that changes `tiles`, and takes the catalog from `previous` to
// `next`, apart from the checksums of their pages and its fingerprint.
pub fn Record.new(take previous: Catalog, take next: Catalog, tiles: Map<TileId, Tile>) -> Record {
  claim result.holds(next, tiles) and result.follows(previous)

  var pages = Map<TileId, List<u8>>()
  for id, tile in tiles {
    invariant every other: TileId {
      pages.has(other) == (tiles.has(other) and not _rest.has(other))
    }

    invariant every other, saved in pages { page.spells(saved, other, tiles[other]) }

    encoded = page.encode(id, tile)
    next.page_checksums[id] = checksum.stored_in(encoded)
    pages[id] = encoded
  }

  Record { catalog: next.fingerprinted(), pages, previous }
}

pub spec fn Record.follows(self, previous: Catalog) -> Bool {
  @previous is some(kept) and identical(kept, previous)
}

// Whether it has a page for each of `tiles` and no other, and the catalog `next`, brought up to
// date with those pages' checksums and a fingerprint.
pub spec fn Record.holds(self, next: Catalog, tiles: Map<TileId, Tile>) -> Bool {
  (every id: TileId { @pages.has(id) == tiles.has(id) })
    and (every id, saved in @pages { page.spells(saved, id, tiles[id]) })
    and identical(@catalog, Catalog {
      ..next,
      page_checksums: @catalog.page_checksums,
      fingerprint: @catalog.fingerprint,
    })
    and @catalog.fingerprint is not none
    and lists_checksums(@catalog.page_checksums, next.page_checksums, @pages)
}

spec fn lists_checksums(after: [u32], before: [u32], pages: Map<TileId, List<u8>>) -> Bool {
  after.size == before.size and every id, listed in after {
    if pages.get(id) is some(saved) {
      saved.size >= checksum.size and listed == checksum.stored_in(saved)
    } else {
      listed == before[id]
    }
  }
}

// Whether this write to the file of pages is one that the record calls for.
pub spec fn Record.has_write(self, at: Int, data: [u8]) -> Bool {
  (at == 0 and data == page_file.stamp_of(@catalog)) or any id, saved in @pages {
    id < @catalog.layout.tile_count()
      and at == page_file.start_of(@catalog.layout, id)
      and data == saved
      and data.size == page.size(@catalog.layout, id)
  }
}

const label = "log"

// Whether `saved` is the log of this record.
pub spec fn spells(saved: [u8], record: Record) -> Bool {
  checksum.is_sealed(label, saved) and bytes.spells(checksum.body_of(saved), record)
}

pub fn encode(record: Record) -> List<u8> {
  claim spells(result, record)

  checksum.seal(label, bytes.encode(record))
}

// Returns none if it's damaged.
pub fn decode(saved: [u8]) -> Record? {
  claim if result is not none { checksum.is_sealed(label, saved) }
  claim every record: Record {
    if spells(saved, record) { bytes.is_copy(result, record) }
  }

  bytes.try_decode<Record>(try checksum.unseal(label, saved))
}

// Whether this is the edit after `saved`, or the one that made it. Replaying any other would mix up
// two versions of the terrain. Copies of a store give the same numbers to different edits, so the
// number alone only decides for a log that has nothing else to go by.
pub fn Record.belongs_with(self, saved: Catalog) -> Bool {
  may_follow = if @previous is none {
    formats.takes_log_by_number(saved)
  } else {
    @previous == saved
  }

  is_next = @catalog.edits == saved.edits + 1 and may_follow
  @catalog.layout == saved.layout and (is_next or @catalog == saved)
}
