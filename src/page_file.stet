// The file that holds every tile's page. It begins with a stamp, which names the catalog of the
// last edit that was written to it. That shows when it has been paired with any other.
import io
import ./catalog { Catalog }
import ./checksum
import ./failures { Damaged }
import ./formats
import ./layout { Layout, TileId }
import ./page
import ./tile { Tile }

const stamp_label = "stamp"
pub const stamp_size = 8 + checksum.size

pub data PageFile { file: io.File, layout: Layout }

pub fn start_of(layout: Layout, id: TileId) -> Size { stamp_size + page.offset(layout, id) }

pub fn PageFile.read(self, id: TileId) -> List<u8> {
  claim if succeeds {
    any io.File.read_exact(_, at, size) returned got {
      at == start_of(@layout, id) and size == page.size(@layout, id) and got == result
    }
  }

  @file.read_exact(start_of(@layout, id), page.size(@layout, id))
    else fail Damaged { reason: "tile {id} is cut short" }
}

// Returns the checksum that a page ends in, without testing it, or none if the file ends first.
pub fn PageFile.read_checksum(self, id: TileId) -> u32? {
  end = start_of(@layout, id) + page.size(@layout, id)
  checksum.stored_in(try @file.read_exact(end - checksum.size, checksum.size))
}

// `latest` is the checksum that the page had when it was last written, if that's known.
pub fn decode(layout: Layout, id: TileId, saved: [u8], latest: u32?) -> Tile {
  // A page is passed on only if it has a good checksum, which is the latest one.
  claim if succeeds {
    result.extent == layout.extent_of(id)
      and page.spells(saved, id, result)
      and (latest is none or latest == checksum.stored_in(saved))
  }

  tile = page.decode(layout, id, saved) else fail Damaged { reason: "tile {id} fails its checksum" }
  if latest is not none and latest != checksum.stored_in(saved) {
    fail Damaged { reason: "tile {id} isn't the copy that was last written" }
  }

  tile
}

// The page isn't durable until the file is synced.
pub fn PageFile.write(self, id: TileId, encoded: [u8]) {
  require encoded.size == page.size(@layout, id)

  @file.write_at(start_of(@layout, id), encoded)
}

pub fn PageFile.sync(self) { @file.sync() }

// Returns none if the stamp is torn or damaged.
pub fn PageFile.stamp(self) -> u64? {
  saved = try @file.read_exact(0, stamp_size)
  (try checksum.unseal(stamp_label, saved)).le64(0)
}

pub fn PageFile.write_stamp(self, contents: Catalog) { @file.write_at(0, stamp_of(contents)) }

pub fn stamp_of(contents: Catalog) -> List<u8> {
  claim result.size == stamp_size

  checksum.seal(stamp_label, copy formats.stamp(contents).le_bytes()[..])
}
