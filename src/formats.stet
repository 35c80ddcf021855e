// The formats that a store may be in. This is the one place that says what each earlier format
// lacks, and what's done about that. A store's next edit brings it to the current one.
import ./catalog { Catalog }
import ./checksum
import ./layout { TileId }

pub type Format =
  // The catalog has no fingerprint, and no list of its pages' checksums. So a stale page, which is
  // an earlier copy that passes its own checksum, looks like the latest.
  | pre_list
  // The catalog has the list, but no fingerprint. So it's tied to its tiles and its log only by the
  // number of edits, which other stores share.
  | pre_fingerprint
  | current

pub fn of(contents: Catalog) -> Format {
  if contents.page_checksums.is_empty() { return :pre_list }
  if contents.fingerprint is none { :pre_fingerprint } else { :current }
}

// The checksum that a tile's page has to have. Without the list, a page is taken at its word.
pub fn listed_checksum(contents: Catalog, id: TileId) -> u32? {
  if of(contents) == :pre_list { none } else { contents.page_checksums[id] }
}

// Whether the page ends in the checksum that the catalog lists for it, if it has a list.
pub spec fn is_latest(contents: Catalog, id: TileId, saved: [u8]) -> Bool {
  saved.size >= checksum.size
    and (contents.page_checksums.is_empty()
      or contents.page_checksums.get(id) == checksum.stored_in(saved))
}

// Without the list, only `audit.check` can show that the pages fit each other and the culverts. So
// it comes before an edit lists their checksums, and before the culverts are totaled.
pub fn needs_full_check(contents: Catalog) -> Bool { of(contents) == :pre_list }

// What the file of pages is stamped with. Without a fingerprint, that's the number of edits.
pub fn stamp(contents: Catalog) -> u64 { contents.fingerprint else u64(contents.edits) }

// Such a stamp says little. So every page is compared with the list, if there is one, before a log
// is believed or an edit's fingerprint vouches for them. That passes any catalog of the same pages,
// even one with another cell size.
pub fn needs_page_comparison(contents: Catalog) -> Bool { of(contents) != :current }

// The earliest logs don't have the catalog that their edit began with, so they're matched by their
// number alone. The program that wrote them can't have edited a store in the current format.
pub fn takes_log_by_number(contents: Catalog) -> Bool { of(contents) != :current }
