// All that a store knows apart from its cells.
import bytes { Bytes }
import xxh
import ./ascii_grid { Placement }
import ./checksum
import ./culverts { Culverts, Effect }
import ./layout { Layout }
import ./rules { Terrain }

// What an edit did: how many cells have a new height, how many a new direction, and which
// culverts it affected.
pub data Summary { reshaped: Size = 0, diverted: Size = 0, effects: List<Effect> = [] }

// `edits` is how many have been committed. The last one's summary is kept for a caller who never
// saw it.
//
// `page_checksums` has the checksum of each tile's latest page, since a stale page passes its own.
//
// `fingerprint` tells this version of the store from any other, which `edits` can't, since copies
// give the same numbers to different edits.
//
// The earlier formats lack one or both of those two. See formats.stet.
pub data Catalog {
  layout: Layout,
  placement: Placement,
  culverts: Culverts = Map(),
  edits: Size = 0,
  last: Summary = Summary {},
  page_checksums: List<u32> = [],
  fingerprint: u64? = none,
}

pub Catalog is Bytes { is_saved = true }

// Gives a finished catalog its fingerprint, which is a hash of all that it holds. That covers the
// ground by the pages' checksums, and the earlier edits by the fingerprint that it replaces.
pub fn Catalog.fingerprinted(take self) -> Catalog {
  claim result.fingerprint is not none
  claim identical(result, Catalog { ..self, fingerprint: result.fingerprint })

  fingerprint = xxh.xxh64(bytes.encode(self))
  Catalog { ..self, fingerprint }
}

// Whether a store with this catalog and terrain keeps rules 1 to 3, and knows its culverts' totals.
pub spec fn Catalog.is_right_with(self, terrain: Terrain) -> Bool {
  terrain.layout == @layout and terrain.is_right() and culverts.are_current(@culverts, terrain)
}

const label = "catalog"

// Whether `saved` is what's saved for this catalog.
pub spec fn spells(saved: [u8], catalog: Catalog) -> Bool {
  checksum.is_sealed(label, saved) and bytes.spells(checksum.body_of(saved), catalog)
}

pub fn encode(catalog: Catalog) -> List<u8> {
  claim spells(result, catalog)

  checksum.seal(label, bytes.encode(catalog))
}

// Returns none if it's damaged.
pub fn decode(saved: [u8]) -> Catalog? {
  claim if result is not none { checksum.is_sealed(label, saved) }
  claim every catalog: Catalog {
    if spells(saved, catalog) { bytes.is_copy(result, catalog) }
  }

  bytes.try_decode<Catalog>(try checksum.unseal(label, saved))
}
