// The redo log's record of one edit.
//
// It holds the pages and the catalog as the edit leaves them, and never an amount to add or
// subtract. So replaying it gives the same store whether none, some or all of it was applied
// before, and it mends a page that a power cut tore.
import bytes { Bytes }
import ./catalog { Catalog }
import ./checksum
import ./layout { TileId }
import ./page
import ./tile { Tile }

pub data Record { catalog: Catalog, pages: Map<TileId, List<u8>> }

pub Record is Bytes { is_saved = true }

// Returns the record of an edit that changes `tiles`, and leaves the catalog as `next`, apart from
// the checksums of their pages.
pub fn Record.new(take next: Catalog, tiles: Map<TileId, Tile>) -> Record {
  var pages = Map<TileId, List<u8>>()
  for id, tile in tiles {
    encoded = page.encode(id, tile)
    next.page_checksums[id] = checksum.stored_in(encoded)
    pages[id] = encoded
  }

  Record { catalog: next, pages }
}

const label = "log"

// Whether `saved` is the log of this record.
pub spec fn spells(saved: [u8], record: Record) -> Bool {
  checksum.is_sealed(label, saved) and bytes.spells(checksum.body_of(saved), record)
}

pub fn encode(record: Record) -> List<u8> {
  claim spells(result, record)

  checksum.seal(label, bytes.encode(record))
}

// Returns none if it's damaged.
pub fn decode(saved: [u8]) -> Record? {
  claim if result is not none { checksum.is_sealed(label, saved) }
  claim every record: Record {
    if spells(saved, record) { bytes.is_copy(result, record) }
  }

  bytes.try_decode<Record>(try checksum.unseal(label, saved))
}

// Whether this is the edit after `saved`, or the one that made it. Replaying any other would mix up
// two versions of the terrain.
pub fn Record.belongs_with(self, saved: Catalog) -> Bool {
  @catalog.layout == saved.layout and 0 <= @catalog.edits - saved.edits <= 1
}
