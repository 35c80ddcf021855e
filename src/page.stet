// A page is a tile as it's saved: a record for each cell, and then a checksum. The pages lie end to
// end in one file, and never change their size, so each can be rewritten in place.
import ./checksum
import ./layout { Layout, TileId }
import ./slope { Direction, Height }
import ./tile { Ground, Tile }

// A record is a signed 32-bit height, a direction's code and a 64-bit area, all little-endian.
const direction_offset = 4
const area_offset = 5
const record_size = 13

const directions_by_code: List<Direction?> =
  List.filled_by(256, code => Direction.all.first_where(way => way.code == code))

pub fn offset(layout: Layout, id: TileId) -> Size {
  layout.cells_before(id) * record_size + id * checksum.size
}

pub fn size(layout: Layout, id: TileId) -> Size {
  layout.extent_of(id).cell_count() * record_size + checksum.size
}

fn label(id: TileId) -> Text { "tile {id}" }

pub fn encode(id: TileId, tile: Tile) -> List<u8> {
  var records = List.filled(tile.cells.size * record_size, u8(0))
  for slot, ground in tile.cells {
    at = slot * record_size
    records.store_le32(at, u32.wrap(ground.height))
    records[at + direction_offset] = ground.direction.code
    records.store_le64(at + area_offset, u64(ground.area))
  }

  checksum.seal(label(id), records)
}

// Returns none if the page is damaged, or is another tile's.
pub fn decode(layout: Layout, id: TileId, page: [u8]) -> Tile? {
  if page.size != size(layout, id) { return none }
  records = try checksum.unseal(label(id), page)
  var cells = List<Ground>()
  cells.reserve(records.size / record_size)
  for record in records.chunks(record_size) {
    cells.push(Ground {
      height: try Height.of(i32.wrap(record.load_le32(0))),
      direction: try directions_by_code[record[direction_offset]],
      area: try Size.of(record.load_le64(area_offset)),
    })
  }

  Tile { extent: layout.extent_of(id), cells }
}
